.piece-title { display: grid; flex: 1 1 16rem; gap: 0.5rem; min-width: 0 }
.piece-title > * { margin: 0; overflow-wrap: anywhere }

.became { display: flex; flex-wrap: wrap; align-items: baseline; gap: 0.5rem 1.25rem; padding: 0.75rem 1rem; border-radius: var(--radius); background: var(--secondary) }
.became p { margin: 0 }

.piece-body { display: grid; gap: 2.5rem; margin-top: 2rem; align-items: start }
.piece-body > * { display: grid; grid-template-columns: minmax(0, 1fr); gap: 2rem; min-width: 0 }
.piece-body :global(section) { display: grid; grid-template-columns: minmax(0, 1fr); gap: 0.8rem; margin: 0; padding: 0; border: 0 }
.piece-body :global(section > *) { margin-block: 0 }

@media (min-width: 60rem) {
  .piece-body { grid-template-columns: minmax(0, 1fr) 20rem }
}
