.part-row { display: grid; grid-template-columns: 1fr auto; align-items: end; gap: 0.5rem }
