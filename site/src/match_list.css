.matches { display: grid; gap: .75rem; margin-block-end: 0; padding: 0; list-style: none }
li { display: flex; flex-wrap: wrap; align-items: center; gap: .75rem; padding: 1rem }
.place { min-width: 1rem; color: var(--muted-foreground); font-weight: 600; text-align: center }
.who { flex: 1 1 12rem; min-width: 0; overflow-wrap: anywhere }
.score { margin: 0; color: var(--muted-foreground); white-space: nowrap }
.score strong { color: var(--foreground); font-size: 1.5rem }
.days { flex-basis: 100% }
.actions { justify-content: end; min-width: 12rem; margin-inline-start: auto }
