.compare { display: grid; grid-template-columns: minmax(0, 1fr); gap: 1rem 1.75rem; align-items: start }
.compare > section { --gap: 0.85rem }
.compare > section > :global(*) { min-width: 0 }
h2 { font-size: 1.6rem; overflow-wrap: anywhere }
h2 small { color: var(--muted-foreground); font: 400 0.9rem var(--font-sans); letter-spacing: 0 }

.metrics { --gap: 0.4rem }
.metrics button { max-width: 100%; border-radius: 2rem; white-space: normal; overflow-wrap: anywhere }
.metrics button[aria-pressed="true"] { color: var(--background); background: var(--foreground); border-color: transparent }
.pager { display: flex }
.legend, .controls { --gap: 0.5rem 0.9rem }
.controls select { width: auto }
.controls label { align-items: center }
.legend > span { display: inline-flex; align-items: center; gap: 0.35rem; color: var(--muted-foreground); font-size: 0.82rem }

@media (min-width: 70rem) {
  .compare { grid-template-columns: minmax(0, 1fr) clamp(20rem, 25vw, 25rem); grid-template-rows: auto 1fr }
  .compare > :global(aside) { grid-area: 1 / 2 / span 2; position: sticky; top: 1rem }
}
.changes small { white-space: normal }
