.timeline {
  position: relative; height: 3rem; overflow: hidden;
  background: linear-gradient(to right, var(--border) 1px, transparent 1px) 0 0 / 25% 100%;
}
.bar { position: absolute; top: 1.625rem; height: .875rem; min-width: 3px; border-radius: 3px }
.supply { top: .5rem; background: var(--free) }
.delivery { background: var(--locked) }
.comparison { background: var(--held) }

.axis { display: grid; grid-template-columns: repeat(4, 1fr); font-size: .75rem; color: var(--muted-foreground) }
.axis span { padding-inline-start: .375rem; border-inline-start: 1px solid var(--border) }
.legend { display: flex; flex-wrap: wrap; gap: .25rem 1rem; font-size: .8125rem; color: var(--muted-foreground) }
