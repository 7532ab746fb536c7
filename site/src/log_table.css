.change { font-weight: 600; font-variant-numeric: tabular-nums }
.undone { color: var(--muted-foreground); font-weight: 400; text-decoration: line-through }
