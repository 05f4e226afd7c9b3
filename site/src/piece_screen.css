.piece-title { display: grid; flex: 1 1 16rem; gap: 0.5rem; min-width: 0 }
.piece-title > * { margin: 0; overflow-wrap: anywhere }

.became { display: flex; flex-wrap: wrap; align-items: baseline; gap: 0.5rem 1.25rem; padding: 0.75rem 1rem; border-radius: var(--radius); background: var(--secondary) }
.became p { margin: 0 }
