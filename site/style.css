@import "stet/look";

/* Paprika red on warm paper, with the mathematics set in a book face. */
@palette { color: #a8321f; gray: warm }

:root {
  --font-book: Charter, "Bitstream Charter", "Sitka Text", Cambria, Georgia, "Liberation Serif", serif;
  --font-size: 15px;
  --font-heading: var(--font-book);
  --paper: light-dark(#f8f0e1, #241f1b);
  --wood: light-dark(#e0c398, #b8966a);
}

h2 { font-family: var(--font-book); font-size: 1.25rem }
section { border-top-color: var(--border) }
form { max-width: none; margin-block: 0 }
form > footer { margin-top: 0; padding-top: 0; border-top: 0 }

.brand { font-family: var(--font-book); font-size: 1.15rem }
.numeral { color: var(--primary-text) }
.sheet { max-width: 46rem }

/* On a tablet, a leader's five links only fit in the top bar without the names beside them. */
@media (48rem <= width < 66rem) {
  .shell > header:has(nav a:nth-child(5)) :is(.brand > span, .wide-only) {
    position: absolute;
    clip-path: inset(50%);
    width: 1px;
    overflow: hidden;
  }
}

.count {
  display: inline-block;
  min-width: 1.5em;
  margin-inline-start: 0.4em;
  padding-inline: 0.35em;
  border-radius: 1rem;
  background: var(--primary);
  color: var(--primary-foreground);
  font-size: 0.85em;
  line-height: 1.5;
  text-align: center;
}

/* A line of small facts about the thing above it. */
.facts {
  display: flex;
  flex-wrap: wrap;
  align-items: center;
  gap: 0.25rem 1rem;
  max-width: none;
  color: var(--muted-foreground);
  font-size: 0.85rem;
}

/* A puzzle, as it would be on a problem sheet. */
.statement {
  padding: 1.25rem 1.5rem;
  border-inline-start: 4px solid var(--primary);
  border-radius: 0 var(--radius) var(--radius) 0;
  background: var(--paper);
  font-size: 1.05rem;
}

.statement .prose { max-width: 60rem }

.sign-in { width: 100%; max-width: 24rem; margin-inline: auto }
.signed-out { visibility: hidden }
.sign-in-again { width: 26rem; border: 0; background: none; box-shadow: none }
.sign-in-again[open] { display: grid; gap: 1rem }
.sign-in-again > .row { order: -1 }
.sign-in-again::backdrop { background: var(--background) }
fieldset[name=code] { display: contents }

/* A list beside the item that's open. A phone shows one or the other. An item counts as open while
   its link back is drawn. The address changes sooner, and a field that's hidden then loses its text. */
.inbox { display: grid; grid-template-columns: 19rem minmax(0, 1fr); gap: 2rem; align-items: start }
.inbox ul { display: grid; gap: 0.25rem; padding: 0; list-style: none }
.inbox ul:empty, .inbox .back { display: none }

.inbox ul a {
  display: grid;
  grid-template-columns: minmax(0, 1fr) auto;
  align-items: center;
  gap: 0.1rem 0.5rem;
  padding: 0.6rem 0.75rem;
  border: 1px solid var(--border);
  border-radius: var(--radius);
  color: inherit;
  text-decoration: none;
}

.inbox ul a:hover { background: var(--paper) }
.inbox ul a[aria-current] { border-color: var(--primary); background: var(--paper) }
.inbox ul :is(p, small) { color: var(--muted-foreground) }
.inbox ul p { position: relative; grid-column: 1 / -1; overflow: hidden; text-overflow: ellipsis; white-space: nowrap }
.back { display: inline-flex; align-items: center; gap: 0.3rem; text-decoration: none }

@media (width < 50rem) {
  .inbox { grid-template-columns: minmax(0, 1fr) }
  .inbox:has(.back) > :first-child, .inbox:not(:has(.back)) > article { display: none }
  .inbox .back { display: inline-flex }
}
