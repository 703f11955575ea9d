.definition { --gap: 0.25rem }
.definition p { margin-inline-end: 0.5rem; overflow-wrap: anywhere }

form { display: grid; grid-template-columns: minmax(0, 1fr); gap: 0.7rem }
form > * { margin: 0 }
h2 { font-size: 1.25rem }
.segmented { justify-self: start }
.addend { display: grid; grid-template-columns: auto minmax(0, 1fr) auto; gap: 0.4rem }
.refusal { min-height: 1.5em; color: var(--warning); font-size: 0.88rem; overflow-wrap: anywhere }
