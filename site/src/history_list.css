.note-form { display: grid; grid-template-columns: 1fr auto; align-items: start; gap: 0.5rem }
.note-form textarea { width: 100%; min-height: 0 }

.history { margin: 0; padding: 0; list-style: none; font-size: 0.93em }
.history li { position: relative; margin: 0 0 0 0.25rem; padding: 0 0 0.9rem 1rem; border-left: 1px solid var(--border) }
.history li:last-child { border-color: transparent }
.history li::before { content: ""; position: absolute; top: 0.45em; left: -4px; width: 7px; height: 7px; border-radius: 50%; background: var(--muted-foreground) }
.history p { margin: 0; overflow-wrap: anywhere }
.history :global(time) { font-size: 0.9em }

blockquote { margin: 0.3rem 0; padding: 0.45rem 0.7rem; border: 0; border-radius: var(--radius); background: var(--muted); color: inherit; white-space: pre-line; overflow-wrap: anywhere }
