form { width: 100%; max-width: 42rem; margin-inline: auto }
.choices { display: grid; grid-template-columns: repeat(auto-fit, minmax(10rem, 1fr)); gap: .75rem }
fieldset label { display: flex; align-items: center; gap: .6rem; padding: .8rem 1rem; border: 1px solid var(--border); border-radius: var(--radius); background: var(--card); font-weight: 600; cursor: pointer }
fieldset label:has(:checked) { border-color: var(--primary); box-shadow: 0 0 0 1px var(--primary) }
fieldset input { margin: 0 }
