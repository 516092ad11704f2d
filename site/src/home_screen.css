.team-card { text-decoration: none; overflow-wrap: anywhere }
.team-card:hover { border-color: var(--primary); background: var(--selected) }
