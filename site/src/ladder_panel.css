.solver-columns { display: grid; grid-template-columns: minmax(0, 1fr) 22rem; gap: 2rem; align-items: start }

@media (width < 56rem) {
  .solver-columns { grid-template-columns: minmax(0, 1fr) }
}

.ladder { padding: 0; list-style: none }
.ladder li { position: relative; display: grid; grid-template-columns: 2.5rem minmax(0, 1fr); gap: 1rem; padding-block: 0.4rem }
.ladder .card { --gap: 0.5rem; padding: 0.9rem 1.1rem }

/* The rails run down the whole list, and each hint has a rung between them. */
.ladder li::before {
  content: "";
  position: absolute;
  inset-block: 0;
  box-sizing: border-box;
  width: 2.5rem;
  border-inline: 4px solid var(--wood);
}

.step {
  align-self: center;
  background: var(--wood);
  color: #2b1d0e;
  font-family: var(--font-book);
  font-weight: 700;
  line-height: 1.5rem;
  text-align: center;
}

.facts button { font-size: inherit }
.share { display: inline-flex; align-items: center; gap: 0.5rem }
.meter { display: flex; width: 4rem; height: 0.4rem; overflow: hidden; border-radius: 1rem; background: var(--border) }
.meter span { background: var(--primary) }
.invitation { margin-bottom: 0.75rem; background: var(--paper) }
