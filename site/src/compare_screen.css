.duel { display: grid; grid-template-columns: minmax(0, 1fr) auto minmax(0, 1fr); gap: 1rem }
.duel .card { display: grid; align-content: space-between; gap: 1.25rem; min-height: 11rem; font-size: 1.05rem }
.duel .card:has(button:hover) { border-color: var(--primary) }
.duel button { border: 1px solid var(--primary); background: none; color: var(--primary-text); font-size: 1rem }
.duel button:hover { background: var(--paper) }
.or { place-self: center; color: var(--muted-foreground); font: italic 1.2rem var(--font-book) }
progress { width: 8rem }

.choices { padding: 0; list-style: none }

.choices li {
  display: grid;
  grid-template-columns: minmax(0, 1fr) minmax(0, 1fr) 11rem;
  gap: 0.5rem 1.5rem;
  padding-block: 0.75rem;
  border-top: 1px solid var(--border);
}

.choices li:first-child { border-top: 0 }
.choices .row { justify-content: end }

@media (width < 40rem) {
  .duel, .choices li { grid-template-columns: minmax(0, 1fr); gap: 0.5rem }
  .duel .card { min-height: 0 }
}
