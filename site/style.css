@import "stet/look";

@palette { color: #4f46e5 }

.sign-in { width: 100%; max-width: 24rem; margin-inline: auto }
.signed-out { visibility: hidden }
.sign-in-again { width: 26rem; border: 0; background: none; box-shadow: none }
.sign-in-again[open] { display: grid; gap: 1rem }
.sign-in-again > .row { order: -1 }
.sign-in-again::backdrop { background: var(--background) }
fieldset[name=code] { display: contents }

.color-1 { --color: var(--chart-1) }
.color-2 { --color: var(--chart-2) }
.color-3 { --color: var(--chart-3) }
.color-4 { --color: var(--chart-4) }
.color-5 { --color: var(--chart-5) }
.color-6 { --color: var(--chart-6) }
.color-7 { --color: var(--chart-7) }
.color-8 { --color: var(--chart-8) }

.specialty { display: inline-flex; align-items: baseline; gap: 0.4em }
.specialty::before { content: ""; flex: none; width: 0.6em; height: 0.6em; border-radius: 50%; background: var(--color) }

.field-grid { display: grid; grid-template-columns: repeat(auto-fit, minmax(5.25rem, 1fr)); overflow-wrap: anywhere; gap: 0.75rem }

/* An item's title can be longer than a phone is wide. */
dialog :is(h2, .alert, .multi-select), .floating-panel [role=option] { white-space: normal; overflow-wrap: anywhere }
.multi-select input { min-width: 8rem }

/* A plan has its ranked list, and beside that the days behind it. */
.plan { display: grid; grid-template-columns: minmax(0, 1fr) 19rem; align-items: start; gap: 2rem }
.plan-list { display: grid; gap: 0.375rem; margin: 0; padding: 0; list-style: none }

/* A row's card is its ::before, so that the cutoff can be above or below that, at any height. */
.plan-list > li {
  display: grid;
  grid-template-columns: 0.5rem auto minmax(0, 1fr) 0.5rem;
  grid-template-rows: [above] auto [card] auto [below] auto;
  gap: 0;
  min-width: 0;
  padding: 0;
  border: 0;
  background: var(--background);
}

.plan-list > li::before {
  content: "";
  grid-area: card / 1 / auto / -1;
  align-self: stretch;
  border: 1px dashed var(--border);
  border-radius: var(--radius);
  background: var(--muted);
}

.plan-list > li:has(.taken)::before { border-style: solid; background: var(--card); box-shadow: inset 3px 0 var(--success-mark) }
.plan-list .sortable-handle { grid-area: card / 2; margin-inline-end: 0.5rem }

/* The cutoff would travel with its row, so it's hidden until the drop. */
.plan-list.moving .cutoff { visibility: hidden }

/* Someone whose days are still awaited gets that form first. */
.plan .awaited { order: -1; border-color: var(--primary) }

@media (width < 60rem) {
  .plan { grid-template-columns: minmax(0, 1fr) }
  .plan > aside { display: contents }
}
