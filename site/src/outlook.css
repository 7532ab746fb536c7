.columns { --gap: 1rem; align-items: stretch }
h2 { font-size: 1.125rem; font-weight: 650 }
.usage { display: flex; flex-direction: column }
.days { display: flex; flex: 1; align-items: end; gap: 2px; min-height: 5rem; border-bottom: 1px solid var(--border) }
.days div { flex: 1; border-radius: 2px 2px 0 0; background: var(--free) }
.ends { display: flex; justify-content: space-between; margin-top: -.75rem; font-size: .75rem; color: var(--muted-foreground) }
