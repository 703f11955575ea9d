.letter, .label { color: var(--label-ink); background: var(--label-tint); font-weight: 700; text-decoration: none }
.letter { display: inline-grid; place-items: center; flex: none; width: 1.05rem; height: 1.05rem; border-radius: 4px; font-size: 0.66rem; line-height: 1 }
.label { padding: 0.15rem 0.6rem; border-radius: 1rem; font-size: 0.8rem }
.swatch { display: inline-block; flex: none; width: 0.65rem; height: 0.65rem; margin-inline-end: 0.45rem; border-radius: 50%; background: var(--series) }
