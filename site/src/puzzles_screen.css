.puzzles {
  display: grid;
  grid-template-columns: repeat(auto-fill, minmax(min(21rem, 100%), 1fr));
  gap: 1rem;
  padding: 0;
  list-style: none;
}

.card { position: relative; isolation: isolate; display: flex; flex-direction: column; gap: 0.6rem }
.card:hover { border-color: var(--primary) }
h2 a { color: inherit; text-decoration: none }

/* The title's link covers its whole card. */
h2 a::after { content: ""; position: absolute; inset: 0; z-index: 1 }

/* A long formula lies over that link, so that it can be scrolled. Words let a click through. */
.preview, .card-prose { position: relative; z-index: 2; pointer-events: none; cursor: pointer }

.preview {
  height: 6.5rem;
  overflow: hidden;
  mask-image: linear-gradient(black 65%, transparent);
}

.matching-hint { display: grid; gap: 0.25rem; margin: 0; padding: 0.6rem 0.8rem; border-radius: var(--radius); background: var(--paper) }
.matching-hint :is(figcaption, small) { color: var(--muted-foreground); font-size: 0.85rem }
figcaption { display: flex; align-items: center; gap: 0.35rem; margin: 0 }
blockquote { min-width: 0; margin: 0; padding: 0; border: 0; color: inherit }

input[type=search] { flex: 1 1 8rem; max-width: 20rem }
.facts { min-height: 1.5rem; margin-top: auto }

.own-hands { --gap: 0.25rem; padding: 1rem 1.25rem 0.5rem; border-radius: var(--radius); background: var(--paper) }
