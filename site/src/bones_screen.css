.labor { display: inline-flex; align-items: center; gap: 0.5rem }
strong { min-width: 4.2em }

@media (min-width: 50rem) {
  .bars { display: flex; width: 11rem; height: 10px }
}

.bars > span { background: var(--chart-1) }
.bars > .shared { opacity: 0.35 }
