input[type=search] { flex: 0 1 16rem; margin: 0 }

.closed-matches { display: flex; flex-wrap: wrap; gap: 0.5rem 1.5rem; padding: 0.75rem 1rem; border: 1px solid var(--border); border-radius: var(--radius); list-style: none }
.closed-matches li { margin: 0 }

.board { display: grid; grid-template-columns: minmax(0, 1fr); gap: 0.75rem; align-items: start }

.lane { display: grid; grid-template-columns: minmax(0, 1fr); gap: 0.6rem; padding: 0.7rem; border-top: 3px solid var(--tone); border-radius: var(--radius); background: var(--secondary) }
.lane > *, h3 { margin: 0 }
h2 { display: flex; align-items: center; justify-content: space-between; font-size: 1.1rem }

.bench { display: grid; grid-template-columns: repeat(auto-fill, minmax(min(12.5rem, 100%), 1fr)); gap: 0.6rem }
.bench + .bench { margin-top: 0.4rem }
h3 { display: flex; align-items: center; gap: 0.3rem; grid-column: 1 / -1; font: 600 0.95em var(--font-sans) }

/* On a phone, the benches come before the queues. */
@media (max-width: 39.99rem) {
  input[type=search] { flex-basis: 100% }
  .lane.on-bench { order: -1 }
}

@media (min-width: 40rem) {
  .board { grid-template-columns: repeat(2, minmax(0, 1fr)) }
}

@media (min-width: 70rem) {
  .board { grid-template-columns: minmax(0, 1fr) minmax(0, 2.1fr) minmax(0, 1.4fr) minmax(0, 1fr) }
}
