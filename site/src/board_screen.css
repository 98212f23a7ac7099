.lanes { display: grid; grid-template-columns: repeat(5, minmax(0, 1fr)); gap: .75rem; align-items: start }
@media (max-width: 72rem) { .lanes { grid-template-columns: repeat(3, minmax(0, 1fr)) } }
@media (max-width: 52rem) { .lanes { grid-template-columns: repeat(2, minmax(0, 1fr)) } }
@media (max-width: 38rem) { .lanes { grid-template-columns: minmax(0, 1fr) } }

.lane { padding: .75rem; border-radius: calc(var(--radius) * 1.5); background: var(--muted) }
.lane.reconcile.has-work { background: var(--flag); box-shadow: inset 0 0 0 1px var(--flag-edge) }
.lane > header { display: flex; align-items: center; gap: .5rem; min-height: 2rem; padding-inline: .25rem }
.lane h2 { margin: 0; font: 600 .95rem var(--font-sans) }
.lane > p { margin: .5rem .25rem; font-size: .875rem }
.lane ul { display: grid; gap: .625rem; margin: 0; padding: 0; list-style: none }
.lane.has-work ul { margin-top: .5rem }
.count { margin-inline-start: auto; font-weight: 600; color: var(--muted-foreground) }

.card { position: relative; display: grid; gap: .25rem; margin: 0; padding: .875rem; overflow-wrap: anywhere }
.card:hover, .card:focus-within { border-color: var(--primary) }
.card h3 { margin: 0; font: 600 1.05rem/1.3 var(--font-heading) }
.card h3 a { color: inherit; text-decoration: none }
.card h3 a::after { content: ""; position: absolute; inset: 0 }
.card p { margin: 0; font-size: .875rem; line-height: 1.35 }
.card footer { display: block; margin-top: .375rem; font-size: .78rem; color: var(--muted-foreground) }
.badges { display: flex; flex-wrap: wrap; gap: .375rem; margin-top: .25rem }
.badges :global(.badge) { white-space: normal }
.badges:empty { display: none }
label { margin-inline-end: .75rem }
