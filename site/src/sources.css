dl { display: grid; grid-template-columns: auto minmax(0, 1fr); align-items: baseline; gap: 0.3rem 1rem; margin: 0.5rem 0 0.75rem }
dt, dd { margin: 0 }
dt { color: var(--muted-foreground) }
dd { white-space: pre-line; overflow-wrap: anywhere }
