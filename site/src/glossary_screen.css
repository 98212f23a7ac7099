.terms, .terms ul, .terms > span { display: flex; flex-wrap: wrap; align-items: center; gap: .5rem }
.terms ul { margin: 0; padding: 0; list-style: none }
.terms li { margin: 0; padding: .2rem .7rem; border: 1px solid var(--border); border-radius: 1rem; background: var(--card) }
