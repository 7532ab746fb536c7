.change { font-weight: 600; font-variant-numeric: tabular-nums }
.undone { color: var(--muted-foreground); font-weight: 400; text-decoration: line-through }
.kind { overflow-wrap: normal }

/* Side by side, the buttons would push the table off a tablet's screen. */
.remedies { display: grid }
