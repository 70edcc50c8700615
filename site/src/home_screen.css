ul { display: grid; gap: 1rem; padding: 0; list-style: none }
.campaigns { grid-template-columns: repeat(auto-fit, minmax(min(28rem, 100%), 1fr)) }
.duties { grid-template-columns: repeat(auto-fill, minmax(min(15rem, 100%), 1fr)) }
li { display: flex; flex-direction: column; gap: .25rem; overflow-wrap: anywhere }
li p { margin: 0 }
.row { justify-content: space-between }
h2 a { color: inherit; font-size: 1.125rem; text-decoration-color: var(--border) }
.next-step { margin-top: auto; padding-top: 1rem }
.asked { padding-top: .5rem }
.times { font-size: 1.25rem; font-weight: 600; font-variant-numeric: tabular-nums }
section { border: 0; padding: 0 }
