.slider { display: grid; grid-template-columns: 5.5rem minmax(0, 1fr) 7rem; align-items: center; gap: 0.5rem; overflow-wrap: anywhere }
.tried { font-variant-numeric: tabular-nums; text-align: end }

/* Its height is fixed, so that a slider doesn't move while it's being dragged. */
.effect { height: 8rem; overflow: auto; padding: 0.75rem; border-radius: var(--radius); background: var(--muted) }
