.quarters :global(td:has(.figure)) { padding: 0.2rem 0.1rem }
.quarters :global(th:last-child) { padding-inline-end: 0.55rem }
.company { display: grid; padding-block: 0.3rem }
.company strong { max-width: min(14rem, 40vw); overflow: hidden; text-overflow: ellipsis }
.company small { padding-inline-start: 1.1rem }
small { color: var(--muted-foreground); font-size: 0.72rem; font-weight: 400 }

.figure { display: grid; justify-content: end; justify-items: end; align-content: center; gap: 0; width: 100%; min-height: 3rem; padding: 0.2rem 0.45rem; border-radius: 6px }
.figure:hover { background: var(--secondary) }
.figure[aria-pressed="true"] { background: var(--selected); box-shadow: inset 0 0 0 2px var(--ring) }
.amount { display: flex; align-items: center; gap: 0.3rem; white-space: nowrap; font-variant-numeric: tabular-nums }
.is-total .amount { font-weight: 600 }
.quarters :global(td:has(.is-total)) { background: var(--muted) }
.is-estimate .amount { font-style: italic }
