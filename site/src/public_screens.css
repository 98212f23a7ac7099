.filters { display: flex; flex-wrap: wrap; align-items: center; gap: .75rem }
.filters input { flex: 1 1 16rem; max-width: 26rem }
.filters select { width: auto }
.filters p { margin: 0; margin-inline-start: auto }

article { display: grid; grid-template-columns: repeat(2, minmax(0, 1fr)); gap: 1rem 0; padding: 1.25rem 1.5rem }
article > header { grid-column: 1 / -1; display: flex; flex-wrap: wrap; justify-content: space-between; gap: .25rem 1rem; margin: 0; color: var(--muted-foreground); font-size: .9rem }
article > header strong { color: var(--primary-text) }
article h2 { margin: 0 0 .5em; font: 600 1.35em/1.25 var(--font-heading); text-wrap: wrap }
article h2 a { color: inherit; text-decoration: none }
article h2 a:hover { text-decoration: underline }
[lang=cy] { padding-inline-end: 1.5rem }
[lang=en] { padding-inline-start: 1.5rem; border-inline-start: 1px solid var(--border) }

@media screen and (max-width: 44rem) {
  article { grid-template-columns: minmax(0, 1fr); padding: 1rem }
  [lang=cy] { padding: 0 }
  [lang=en] { padding: 1rem 0 0; border: 0; border-top: 1px solid var(--border) }
}

@media print {
  .filters, .tools { display: none }
  article { break-inside: avoid }
}
