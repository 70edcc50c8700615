.rows { display: grid; gap: .5rem }
.rows > button { justify-self: start }

.stretch {
  display: grid;
  grid-template-columns: minmax(0, 1fr) minmax(0, 1fr) auto;
  gap: .625rem .5rem;
  padding: .75rem;
  border: 1px solid var(--border);
  border-radius: var(--radius);
  background: var(--background);
}

.stretch > button { margin-top: 1.6rem }
.stretch > small, .weekdays { grid-column: 1 / -1 }
.weekdays { display: flex; flex-wrap: wrap; gap: .25rem .7rem }
.weekdays label { gap: .3rem; font-size: .8125rem }
