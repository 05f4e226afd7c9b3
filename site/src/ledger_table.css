small { display: block }
del { color: var(--muted-foreground) }

/* On a phone the table pulls each button outward, which would put these two on top of each other. */
button + button { margin-inline-start: 0.5rem }

/* A long name or note mustn't push the buttons past the table's edge. */
.ledger :global(td.wrap) { min-width: 5.5rem }

.breakdown { display: grid; gap: 0.6rem; margin: 0; padding: 0; list-style: none }
.breakdown li { display: grid; grid-template-columns: 1fr auto; gap: 0.2rem 1rem; margin: 0; overflow-wrap: anywhere }
.breakdown .bar { grid-column: 1 / -1 }
