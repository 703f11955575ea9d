.sheet { --gap: 0.5rem; min-width: 0 }
header select { width: auto }
.metric { width: min(13rem, 40vw) }
.unused { color: var(--muted-foreground); font-weight: 400 }
.entry:not(.unused) { font-weight: 600 }

.sheet :global(th:not(:has(.head))) { vertical-align: bottom }
th { padding-inline: 0.15rem; vertical-align: top }
.head { display: grid; gap: 0.25rem; width: 9.4rem; margin-inline-start: auto; padding: 0.35rem; border-radius: 8px; color: var(--foreground); white-space: normal }
.head > select, .head > input { width: 100%; min-width: 0; font-size: 0.85rem }
.head label { display: flex; align-items: center; gap: 0.4rem }
.problem { background: var(--warning-soft); box-shadow: inset 0 0 0 1px var(--warning-mark) }
.taken { display: block; width: min(13rem, 40vw); color: var(--muted-foreground); white-space: normal }
