.editor { --gap: 1.5rem; padding-top: 1rem; border-top: 1px solid var(--border) }
section { --gap: 0.7rem; min-width: 0 }
.opening { display: grid; grid-template-columns: minmax(0, 1fr); gap: 1.75rem }
.pair { display: grid; grid-template-columns: 1fr 1fr; gap: 0.7rem }
h2 { display: flex; align-items: center; gap: 0.55rem; min-height: 2rem; font-size: 1.05rem }
.step { display: grid; place-items: center; flex: none; width: 1.5rem; height: 1.5rem; border-radius: 50%; color: var(--primary-foreground); background: var(--primary); font-size: 0.8rem }
textarea { width: 100%; height: 17.5rem; max-height: none; field-sizing: fixed; font: 0.82rem / 1.5 ui-monospace, Menlo, Consolas, monospace; tab-size: 16 }

footer { position: sticky; bottom: 0; z-index: 5; padding-block: 0.7rem; border-top: 1px solid var(--border); background: var(--background) }
.problems { flex: 1 1 18rem; margin: 0; padding: 0; color: var(--warning); font-size: 0.88rem; list-style: none }
.problems li { margin: 0 }

@media (min-width: 55rem) {
  .opening { grid-template-columns: minmax(0, 1fr) 23rem }
}
