form { max-width: none }
.fields:not(:nth-child(2)) { padding-top: 1rem; border-top: 1px solid var(--border) }
textarea { min-height: 4rem }
