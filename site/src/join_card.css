.join { display: grid; gap: 0.6rem; align-content: start; margin: 0; padding: 0.85rem; border-color: var(--primary) }
.join > * { margin: 0 }

h3 { font: 600 1em/1.5 var(--font-sans); overflow-wrap: anywhere }
h3 :global(svg) { display: inline; margin-right: 0.35rem; color: var(--primary-text); vertical-align: -0.15em }

ul { display: grid; gap: 0.35rem; padding: 0; list-style: none }
li { display: flex; flex-wrap: wrap; align-items: baseline; justify-content: space-between; gap: 0 0.75rem; margin: 0 }

.reason { font-style: italic; white-space: pre-line; overflow-wrap: anywhere }
.alert { overflow-wrap: anywhere }

footer { display: flex; flex-wrap: wrap; align-items: center; gap: 0.5rem }
footer small { flex: 1 1 auto }
