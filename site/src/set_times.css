.set-times { display: grid; justify-items: start; gap: .2rem; margin-block: .25rem; font-size: .875rem; font-weight: 600; line-height: 1.35 }
.set-times:empty { display: none }
p { display: flex; gap: .375rem; margin: 0 }
p :global(svg) { flex: none; margin-top: .15em }
.cancelled { padding: .15rem .4rem; border: 1px solid var(--flag-edge); border-radius: var(--radius); background: var(--flag) }
