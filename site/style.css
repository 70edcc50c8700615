@import "stet/look";

/* The build works out the page's colors from this one. `stet doc PAGE-PARTS.look` has the other settings, and the classes. */
@palette { color: #b8431f; gray: warm }

.refusal { max-width: 36rem; margin: 15vh auto; padding: 1rem; text-align: center }

.sign-in { width: 100%; max-width: 24rem; margin-inline: auto }
.signed-out { visibility: hidden }
.sign-in-again { width: 26rem; border: 0; background: none; box-shadow: none }
.sign-in-again[open] { display: grid; gap: 1rem }
.sign-in-again > .row { order: -1 }
.sign-in-again::backdrop { background: var(--background) }

/* Fields side by side, and a field whose label can't go around it. */
.fields { display: grid; grid-template-columns: repeat(auto-fit, minmax(min(11rem, 100%), 1fr)); gap: 1rem; align-items: start }
.labeled { --gap: .375rem }
.amounts { display: grid; grid-template-columns: repeat(2, minmax(0, 1fr)); gap: .5rem }

/* A form, with a preview that stays in view beside it. */
.beside { display: grid; grid-template-columns: minmax(0, 1fr); gap: 1.5rem; align-items: start }
.beside > form { max-width: none }

@media (min-width: 62rem) {
  .beside { grid-template-columns: 31rem minmax(0, 1fr) }
  .beside > aside { position: sticky; top: 4.5rem }
}

.card > header { justify-content: space-between }
.roster td button + button { margin-inline-start: .5rem }

.subnav + *, .stats + .card { margin-top: 1.5rem }
.subnav { display: flex; gap: min(1.25rem, 3vw); overflow-x: auto; border-bottom: 1px solid var(--border) }
.subnav a { display: flex; align-items: center; gap: .375rem; padding-block: .5rem; color: var(--muted-foreground); font-weight: 500; text-decoration: none; white-space: nowrap }
.subnav a:hover { color: var(--foreground) }
.subnav a[aria-current] { color: var(--foreground); box-shadow: inset 0 -2px var(--primary) }

/* You are Mars's rust, and the other planner is Earth's blue. */
:root {
  --mine: light-dark(#d9622b, #f08a54);
  --theirs: light-dark(#1f5688, #5b9bd8);
}

.tone-plain { --tone: light-dark(#b98a6e, #a87c62) }
.tone-mine { --tone: var(--mine) }
.tone-theirs { --tone: var(--theirs) }
.tone-both { --tone: light-dark(#a583cf, #c5a8ea) }
.tone-stand_in { --tone: light-dark(#12968f, #4fd1c5) }
.tone-covered { --tone: light-dark(#2f7d5b, #58b58a) }
.tone-open { --tone: light-dark(#cbc7c1, #6b655f) }
.tone-free { --tone: light-dark(#fdeccf, #3a2c1a) }
.past { opacity: .35 }

.legend { display: flex; flex-wrap: wrap; gap: .25rem 1rem; margin: 0; padding: 0; list-style: none; color: var(--muted-foreground); font-size: .8125rem }
.swatch { display: inline-block; width: .75em; height: .75em; margin-inline-end: .45em; border-radius: 2px; background: var(--tone); print-color-adjust: exact }

.prompt { border-color: var(--mine); background: color-mix(in oklab, var(--mine) 8%, var(--card)) }
