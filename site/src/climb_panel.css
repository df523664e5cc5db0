.opened { display: grid; gap: 0.75rem; padding: 0; list-style: none }
.opened:empty { display: none }
.opened li { --gap: 0.5rem }
.ask { display: flex; align-items: center; gap: 0.35rem; width: fit-content; font-size: 0.9rem }

@media (prefers-reduced-motion: no-preference) {
  .opened li { transition: opacity 0.6s, translate 0.6s }
  @starting-style { .opened li { opacity: 0; translate: 0 0.5rem } }
}

.opener {
  display: grid;
  justify-items: center;
  gap: 0.75rem;
  padding: 1.25rem;
  border-radius: var(--radius);
  background: var(--paper);
  text-align: center;
}

.steps { display: flex; align-items: end; gap: 0.6rem; color: var(--muted-foreground) }
.steps div { display: flex; align-items: end; gap: 3px; height: 2.75rem }
.steps span { width: 1.1rem; min-width: 2px; border-radius: 3px 3px 0 0; background: var(--wood) }
.steps .step-opened { background: var(--primary) }
.steps .step-next { border: 2px dashed var(--primary); background: none }
