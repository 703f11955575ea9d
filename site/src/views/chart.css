figure { margin: 0; color: var(--muted-foreground); font-size: 0.75rem }
figcaption { font-size: inherit; text-align: center }
.chart { position: relative; display: flex; height: 14rem; margin-block: 0.8rem 2.2rem }
.gutter { padding-inline-end: 0.5rem; visibility: hidden }
.tick { position: absolute; inset-inline: 0; border-bottom: 1px solid var(--border) }

.group { position: relative; display: flex; flex: 1; justify-content: center; gap: 2px; min-width: 0; padding-inline: 1% }
.name { position: absolute; inset-inline: 0; top: calc(100% + 0.3rem); line-height: 1.1; text-align: center }
.slot { position: relative; flex: 1; max-width: 1.6rem }

.column { position: absolute; inset-inline: 0; width: 100%; min-height: 2px; padding: 0; border: 1px solid var(--series); border-radius: 2px; background: var(--series); print-color-adjust: exact }
.column.derived { background: color-mix(in srgb, var(--series) 40%, var(--background)) }
.column.estimated { background: repeating-linear-gradient(135deg, var(--series) 0 1px, var(--background) 1px 5px) }
.column.selected { outline: 2px solid var(--foreground); outline-offset: 1px; z-index: 1 }

@media (prefers-reduced-motion: no-preference) {
  .column { transition: height 0.25s, bottom 0.25s }
}
