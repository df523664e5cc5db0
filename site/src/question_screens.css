.messages { display: grid; gap: 0.6rem; padding: 0; list-style: none }
.messages:empty { display: none }

.messages li {
  justify-self: start;
  max-width: min(34rem, 88%);
  padding: 0.55rem 0.9rem;
  border-radius: 1rem 1rem 1rem 0.25rem;
  background: var(--muted);
}

.messages .mine {
  justify-self: end;
  border-radius: 1rem 1rem 0.25rem 1rem;
  background: color-mix(in oklab, var(--primary) 10%, var(--background));
}
