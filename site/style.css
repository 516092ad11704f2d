@import "stet/look";

@palette { color: #4f46e5 }

.sign-in { width: 100%; max-width: 24rem; margin-inline: auto }
.signed-out { visibility: hidden }
.sign-in-again { width: 26rem; border: 0; background: none; box-shadow: none }
.sign-in-again[open] { display: grid; gap: 1rem }
.sign-in-again > .row { order: -1 }
.sign-in-again::backdrop { background: var(--background) }
fieldset[name=code] { display: contents }

.color-1 { --color: var(--chart-1) }
.color-2 { --color: var(--chart-2) }
.color-3 { --color: var(--chart-3) }
.color-4 { --color: var(--chart-4) }
.color-5 { --color: var(--chart-5) }
.color-6 { --color: var(--chart-6) }
.color-7 { --color: var(--chart-7) }
.color-8 { --color: var(--chart-8) }

.specialty { display: inline-flex; align-items: baseline; gap: 0.4em }
.specialty::before { content: ""; flex: none; width: 0.6em; height: 0.6em; border-radius: 50%; background: var(--color) }

.field-grid { display: grid; grid-template-columns: repeat(auto-fit, minmax(6rem, 1fr)); gap: 0.75rem }
