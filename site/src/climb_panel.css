.opened { display: grid; gap: 0.75rem; padding: 0; list-style: none }
.opened:empty { display: none }
.opened li { --gap: 0.5rem }
.ask { display: flex; align-items: center; gap: 0.35rem; width: fit-content; font-size: 0.9rem }

@media (prefers-reduced-motion: no-preference) {
  .opened li { transition: opacity 0.6s, translate 0.6s }
  @starting-style { .opened li { opacity: 0; translate: 0 0.5rem } }
}

.opener {
  display: grid;
  grid-template-columns: minmax(0, 1fr);
  justify-items: center;
  gap: 0.75rem;
  padding: 1.25rem;
  border-radius: var(--radius);
  background: var(--paper);
  text-align: center;
}

.opener button { height: auto; white-space: normal }

.steps { display: flex; align-items: end; gap: 0.6rem; max-width: 100%; color: var(--muted-foreground) }

/* The steps share whatever width there is, and lose their gaps as they get thin. */
.steps div {
  display: flex;
  align-items: end;
  column-gap: clamp(0px, 100% / var(--count) - 3px, 3px);
  width: calc(var(--count) * (1.1rem + 3px));
  min-width: 0;
  height: 2.75rem;
}

.steps span { flex: 1 1 0; border-radius: 3px 3px 0 0; background: var(--wood) }

/* These stay wide enough to see, but the opened ones can't crowd the rest out of their places. */
.steps .step-opened { position: relative; min-width: min(4px, 12% / var(--opened)); background: var(--primary) }
.steps .step-next { position: relative; min-width: 10px; margin-inline: 1px; border: 2px dashed var(--primary); background: none }
