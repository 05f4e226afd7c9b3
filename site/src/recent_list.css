.recent { display: grid; grid-template-columns: minmax(0, 1fr); gap: 0.6rem; margin-top: 0; padding: 0.7rem; border: 0; border-radius: var(--radius); background: var(--secondary) }
.recent > * { margin: 0 }
h2 { font-size: 1.1rem }

ul { display: grid; grid-template-columns: repeat(auto-fill, minmax(min(18rem, 100%), 1fr)); gap: 0.6rem; padding: 0; list-style: none }
li { display: grid; grid-template-columns: minmax(0, 1fr) auto; align-items: center; align-content: space-between; gap: 0.2rem 0.5rem; margin: 0; padding: 0.5rem 0.7rem }
li > div { grid-column: 1 / -1 }
