@import "stet/look";

/* Paprika red on warm paper, with the mathematics set in a book face. */
@palette { color: #a8321f; gray: warm }

:root {
  --font-book: Charter, "Bitstream Charter", "Sitka Text", Cambria, Georgia, "Liberation Serif", serif;
  --font-heading: var(--font-book);
  --paper: light-dark(#fbf6ec, #241f1b);
}

.brand { font-family: var(--font-book); font-size: 1.15rem }
.numeral { color: var(--primary-text) }
.sheet { max-width: 46rem }

/* A line of small facts about the thing above it. */
.facts {
  display: flex;
  flex-wrap: wrap;
  align-items: center;
  gap: 0.25rem 1rem;
  color: var(--muted-foreground);
  font-size: 0.85rem;
}

/* A puzzle, as it would be on a problem sheet. */
.statement {
  padding: 1.25rem 1.5rem;
  border-inline-start: 4px solid var(--primary);
  border-radius: 0 var(--radius) var(--radius) 0;
  background: var(--paper);
  font-size: 1.1rem;
}

.sign-in { width: 100%; max-width: 24rem; margin-inline: auto }
.signed-out { visibility: hidden }
.sign-in-again { width: 26rem; border: 0; background: none; box-shadow: none }
.sign-in-again[open] { display: grid; gap: 1rem }
.sign-in-again > .row { order: -1 }
.sign-in-again::backdrop { background: var(--background) }
fieldset[name=code] { display: contents }
