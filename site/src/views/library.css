article { --gap: 0.6rem }
h2 { font-size: 1.1rem; overflow-wrap: anywhere }
small { display: block; color: var(--muted-foreground); font-size: 0.75rem }
.filing { display: grid; flex: 1; grid-template-columns: minmax(0, 19rem) 1fr auto auto; gap: 0.3rem 0.5rem; align-items: center; width: 100%; overflow-wrap: anywhere }

.coverage { display: grid; gap: 2px; padding-block: 0.2rem }
.lane { position: relative; height: 1rem }
.lane span { position: absolute; height: 100%; overflow: hidden; border: 1px solid var(--series); border-radius: 3px; background: color-mix(in srgb, var(--series) 18%, var(--card)); font-size: 0.66rem; line-height: 0.9rem; text-align: center; white-space: nowrap }
.lane .date { top: 0.25rem; min-width: 0.5rem; height: 0.5rem; border-radius: 0; background: var(--series); font-size: 0; translate: -50%; rotate: 45deg }

@media (max-width: 50rem) {
  .filing { grid-template-columns: 1fr auto auto }
  .coverage { grid-area: 2 / 1 / auto / -1 }
}
