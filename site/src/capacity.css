.meter { display: grid; gap: 0.25rem; overflow-wrap: anywhere }
.meter p { display: flex; align-items: baseline; justify-content: space-between; gap: 0.75rem; margin: 0 }
.usage, .left { flex: none; font-variant-numeric: tabular-nums }
.givers, .left { color: var(--muted-foreground) }
.ran-out { color: var(--destructive); font-weight: 500 }
.bar { position: relative; height: 0.625rem; overflow: hidden; border-radius: 0.25rem; background: var(--accent) }
.used { height: 100%; background: var(--color); transition: width 200ms }
.bar span { position: absolute; inset-block: 0; container-type: inline-size; transition: width 200ms, inset-inline-start 200ms }

/* Only a block that has room is set apart from its neighbors, since the gaps would hide a smaller one's color. */
@container (width >= 8px) {
  .bar span::before { content: ""; position: absolute; inset: 0; border-inline: 1px solid var(--card) }
  .bar span:first-of-type::before { border-inline-start: 0 }
  .bar span:last-of-type::before { border-inline-end: 0 }
}
