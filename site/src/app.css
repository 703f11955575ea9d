.page { max-width: 96rem; margin-inline: auto; padding: 1.1rem clamp(0.8rem, 2.2vw, 2rem) 3rem }
header { margin-bottom: 0.8rem }
h1 { font-size: 1.5rem }
.sections { flex-wrap: wrap-reverse; margin-bottom: 1rem; border-bottom: 1px solid var(--border) }
.sections :global([role="tablist"]) { border: 0; box-shadow: none }
.sections p { font-size: 0.85rem }
.empty { margin-top: 12vh }
