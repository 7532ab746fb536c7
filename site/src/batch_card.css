.batch { display: grid; grid-template-columns: auto minmax(0, 1fr) auto; gap: .75rem 1.25rem; align-items: start; align-content: start }
.about { display: grid; gap: .5rem; justify-items: start }
.about p, h3 { margin: 0 }
h3 { display: flex; flex-wrap: wrap; gap: .25rem .5rem; align-items: center }
.list { grid-column: 1 / -1; margin: 0; border-top: 1px solid var(--border) }
