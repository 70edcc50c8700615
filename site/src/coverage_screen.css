/* Every line has the same columns, so that a day is in the same place in each strip. */
.line { display: grid; grid-template-columns: 16rem minmax(0, 1fr) 4.5rem; align-items: center; gap: .375rem 1rem; overflow-wrap: anywhere }
.line p { margin: 0 }
.line small { display: block; color: var(--muted-foreground) }

@media (max-width: 48rem) {
  .line { grid-template-columns: minmax(0, 1fr) auto }
  .days { grid-area: 2 / 1 / 3 / 3 }
}
