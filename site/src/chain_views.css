.chain { display: grid; grid-template-columns: fit-content(35%) minmax(0, 1fr); gap: 0 1.25rem; align-items: center; line-height: 1.2 }
.chain small { display: block; color: var(--muted-foreground) }

svg { overflow: visible }
.arrow { width: 100%; height: 2.75rem }
.adds { color: var(--primary-text) }
.subtracts { color: var(--muted-foreground) }
.result { color: var(--success) }
.shaft { stroke: currentColor; stroke-width: 2 }
.guide { stroke: var(--input); stroke-dasharray: 2 2 }
path { fill: currentColor }
