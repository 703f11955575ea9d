.sum { display: grid; gap: 0.7rem; margin: 0; padding: 0; list-style: none }
.sum:not(:has(li)) { display: none }
li { display: grid; grid-template-columns: 1.2rem 1fr auto; gap: 0.2rem 0; align-items: baseline; margin: 0 }
small { color: var(--muted-foreground); font-size: 0.75rem; font-weight: 400 }
.sign { font-weight: 700 }

.track { grid-column: 2 / -1; height: 0.6rem; border-radius: 3px; background: var(--accent) }
.bar { display: block; height: 100%; border-radius: 3px; background: var(--input) }
.subtracted .bar { background: repeating-linear-gradient(135deg, var(--destructive) 0 2px, var(--destructive-soft) 2px 5px) }
.subtotal { color: var(--label-ink); font-weight: 600 }
.subtotal + .first { padding-top: 0.6rem; border-top: 1px dashed var(--input) }
.result, .estimate { padding-top: 0.6rem; border-top: 1px solid var(--foreground); font-weight: 600 }
.result .bar, .estimate .bar { background: var(--label-ink) }
