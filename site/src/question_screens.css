.thread { display: grid; grid-template-columns: minmax(0, 1fr); gap: 0.6rem; outline: none }
.thread:has(> .messages:empty) { display: none }
.thread > button { justify-self: center }
.messages { display: grid; gap: 0.6rem; margin: 0; padding: 0; list-style: none }

.messages li {
  justify-self: start;
  max-width: min(34rem, 88%);
  padding: 0.55rem 0.9rem;
  border-radius: 1rem 1rem 1rem 0.25rem;
  background: var(--muted);
}

.messages .mine {
  justify-self: end;
  border-radius: 1rem 1rem 0.25rem 1rem;
  background: color-mix(in oklab, var(--primary) 10%, var(--background));
}
