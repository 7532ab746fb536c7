.batch { display: grid; grid-template-columns: auto minmax(0, 1fr); gap: 1.25rem; align-items: start }
.stack { --gap: .5rem }
hgroup { flex: 1 1 12rem; overflow-wrap: anywhere }
.badge { margin-inline-start: .25rem; vertical-align: middle }
