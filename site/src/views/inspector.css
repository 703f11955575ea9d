aside { --gap: 0.85rem; padding: 1.1rem 1.25rem; border: 1px solid var(--border); border-radius: 12px; background: var(--muted); overflow-wrap: anywhere }
h3 { font-size: 1.15rem }
h4 { margin-bottom: 0.35rem; font: 600 0.85rem var(--font-sans) }
small { display: block; color: var(--muted-foreground); font-size: 0.75rem }
ul { margin: 0; padding: 0; list-style: none }
li { margin: 0 }

.headline { display: flex; flex-wrap: wrap; align-items: baseline; gap: 0.2rem 0.5rem }
.headline strong { font: 600 2rem / 1.1 var(--font-heading); font-variant-numeric: lining-nums }
.headline span.muted { flex: 1; white-space: nowrap }

.note { padding: 0.5rem 0.7rem; border-radius: 6px; background: var(--secondary); font-size: 0.82rem; line-height: 1.4 }
.caution { color: var(--warning); background: var(--warning-soft) }

.parts { display: flex; flex-wrap: wrap; gap: 3px }
.parts li { flex: 1 0 auto; padding: 0.3rem 0.4rem; border-radius: 5px; background: var(--secondary); font-size: 0.85rem; text-align: center }
.parts .current { color: var(--label-ink); background: var(--label-tint); font-weight: 600 }
.sources { display: grid; gap: 0.4rem; font-size: 0.85rem }
.missing { font-weight: 600 }

.step { display: grid; gap: 0.35rem; padding-top: 0.7rem; border-top: 1px dashed var(--input); font-size: 0.88rem }
.step h4 { display: flex; justify-content: space-between; align-items: baseline; gap: 0.5rem; margin: 0 }
.step h4 > :global(.label) { flex: none; font-size: 0.7rem }
