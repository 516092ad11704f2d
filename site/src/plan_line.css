.line {
  display: grid;
  grid-area: card / 3;
  grid-template: "rank about verdict buttons" / 1.5rem minmax(0, 1fr) fit-content(40%) auto;
  align-items: center;
  gap: 0.375rem 0.75rem;
  min-width: 0;
  padding-block: 0.625rem;
}

.rank { grid-area: rank; color: var(--muted-foreground); font-variant-numeric: tabular-nums; text-align: center }
.about { grid-area: about; display: grid; gap: 0.125rem }
.verdict { grid-area: verdict; display: flex; flex-direction: column; align-items: end; gap: 0.25rem }
.verdict > .badge { white-space: normal }
.buttons { grid-area: buttons; display: flex; align-items: center }

h3, p { max-width: none; margin: 0 }
h3, .needs, .hold, .verdict, .cutoff { overflow-wrap: anywhere }
h3 { font-size: 1em; font-weight: 500 }
.taken h3 { font-weight: 600 }
.notes, .needs { color: var(--muted-foreground); font-size: 0.8125rem }
.notes { overflow: hidden; text-overflow: ellipsis; white-space: nowrap }
.needs { display: flex; flex-wrap: wrap; gap: 0 0.875rem }
.needs:empty { display: none }
.hold { font-size: 0.8125rem }
.needs b { color: var(--foreground); font-weight: 600 }

.cutoff {
  grid-column: 1 / -1;
  display: flex;
  align-items: center;
  gap: 0.5rem;
  color: var(--primary-text);
  cursor: default;
}

.cutoff.above { grid-row: above; padding-block: 1rem }
.cutoff.below { grid-row: below; padding-block: 1rem 0.625rem }
.cutoff strong { flex: none }
.cutoff::after { content: ""; flex: 1 0 1rem; border-top: 2px dashed }

.cutoff span {
  order: 1;
  padding: 0.25rem 0.75rem;
  border-radius: 1rem;
  background: var(--primary);
  color: var(--primary-foreground);
  font-size: 0.8125rem;
  font-weight: 600;
  line-height: 1.25;
}

@media (width < 40rem) {
  .line { grid-template: "rank about about" ". verdict buttons" / 1.25rem minmax(0, 1fr) auto; column-gap: 0.5rem }
  .verdict { align-items: start }
  .cutoff { flex-wrap: wrap }
}

/* A button that someone can't use keeps its space, so that the rows line up. */
.buttons > :global(button:disabled) { visibility: hidden }
