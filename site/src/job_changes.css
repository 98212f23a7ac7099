.changed { display: grid; gap: .75rem; padding: 1rem; border: 1px solid var(--flag-edge); border-radius: var(--radius); background: var(--flag) }
.changed p { margin: 0 }
.change { display: grid; justify-items: start; gap: .5rem; padding: .875rem 1rem; border-radius: var(--radius); background: var(--card) }
button { justify-self: start; border: 1px solid var(--flag-edge); background: var(--card) }
