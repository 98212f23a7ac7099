ol { display: grid; gap: 1rem; max-width: 46rem; margin: 1.25rem 0 0; padding: 0; list-style: none }
.row:not(:empty) { margin-top: 1rem }
