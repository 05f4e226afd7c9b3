.piece-card { display: flex; flex-direction: column; gap: 0.45rem; margin: 0; padding: 0.7rem }
.piece-card > * { margin: 0 }

.piece-card > a { display: flex; flex-wrap: wrap; align-items: baseline; justify-content: space-between; gap: 0.35rem 0.5rem; color: inherit; text-decoration: none }
.piece-card > a:hover strong { color: var(--primary-text) }
strong { flex-basis: 100%; font-weight: 600; overflow-wrap: anywhere }

.proposed { display: flex; align-items: center; gap: 0.3rem; color: var(--primary-text) }
.piece-card > footer { display: flex; flex-wrap: wrap; gap: 0.3rem; margin-top: auto }
