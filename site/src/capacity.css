.meter { display: grid; gap: 0.25rem; overflow-wrap: anywhere }
.meter p { display: flex; align-items: baseline; justify-content: space-between; gap: 0.75rem; margin: 0 }
.usage, .left { flex: none; font-variant-numeric: tabular-nums }
.givers, .left { color: var(--muted-foreground) }
.ran-out { color: var(--destructive); font-weight: 500 }
.bar { display: flex; height: 0.625rem; overflow: hidden; border-radius: 0.25rem; background: var(--accent) }
.bar span { border-inline-end: 2px solid var(--card); background: var(--color); transition: width 200ms }
