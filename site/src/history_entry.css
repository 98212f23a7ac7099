li { display: flex; gap: .75rem; margin: 0 }
li > div { flex: 1; min-width: 0; padding-top: .3rem }
li p { margin: 0 }
li :global(time) { margin-inline-start: .5rem; color: var(--muted-foreground); font-size: .82rem }
.details-change, .times-change { color: var(--muted-foreground); font-size: .9rem }
.original { font-size: .9rem }
blockquote { margin: .4rem 0 0; padding: .6rem .8rem; border: 1px solid var(--border); border-radius: var(--radius); background: var(--card); color: inherit; font-style: normal; white-space: pre-wrap; overflow-wrap: anywhere }
details { margin: .15rem 0 0; padding: 0; border: 0 }
summary { width: fit-content; padding: 0; color: var(--primary-text); font-size: .85rem; font-weight: 400 }
details :global(.wording) { margin-top: .4rem; padding: .8rem; border: 1px solid var(--border); border-radius: var(--radius); background: var(--card); font-size: .95rem }
