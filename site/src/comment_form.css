form { display: flex; flex-flow: row wrap; align-items: start; gap: .5rem; max-width: 46rem }
form > div { flex: 1 }
form > button ~ :global(*) { flex-basis: 100% }
textarea { min-height: 0 }
