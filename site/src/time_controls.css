form, .row { flex-basis: 100%; min-width: 0; max-width: none; margin: 0; padding-top: .75rem; border-top: 1px solid var(--border) }
@media (min-width: 46rem) { .row { justify-content: end } }
.fields { display: grid; grid-template-columns: repeat(auto-fit, minmax(min(15rem, 100%), 18rem)); gap: .75rem }
