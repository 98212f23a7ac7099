.title { font: 600 1.15rem var(--font-heading) }
.body { min-height: 9rem; max-height: none; font-size: 1.05rem; line-height: 1.6 }
