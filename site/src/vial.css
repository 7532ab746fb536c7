.vial { width: 3.75rem; flex: none }
.cap { fill: var(--muted-foreground) }
.glass { fill: var(--muted); stroke: var(--muted-foreground); stroke-width: 1.5 }
.contents { clip-path: inset(0 8px 6px round 0 0 5px 5px) view-box }
.level { fill: var(--free) }
.level.locked { fill: var(--locked) }
.booked { fill: var(--booked) }
.held { fill: var(--held) }
