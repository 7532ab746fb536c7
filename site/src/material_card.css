.material { position: relative; display: grid; grid-template: 1fr auto / auto 1fr; gap: 1rem 1.25rem; align-items: start }
.material:hover { border-color: var(--primary) }
.facts { display: grid; gap: .375rem; min-width: 0 }
.facts p { margin: 0 }
h2 { font-size: 1.25rem }
h2 a { color: inherit; text-decoration: none }
/* The whole card opens the material. */
h2 a::after { content: ""; position: absolute; inset: 0 }
.count strong { font-size: 1.75rem; line-height: 1.1; font-variant-numeric: tabular-nums }
.amounts { display: flex; flex-wrap: wrap; gap: .125rem .875rem; font-size: .875rem; color: var(--muted-foreground) }
footer button { position: relative; flex: none }
footer { grid-column: 1 / -1; margin: 0; flex-wrap: nowrap; padding-top: .875rem; border-top: 1px solid var(--border) }
