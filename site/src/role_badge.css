.leader-badge {
  display: inline-flex;
  align-items: center;
  gap: 0.25em;
  padding-inline: 0.5em 0.6em;
  border: 1px solid transparent;  /* It shows where colors are forced. */
  border-radius: 1rem;
  background: var(--primary);
  color: var(--primary-foreground);
  font: 600 0.75rem / 1.6 var(--font-sans);
  vertical-align: middle;
}
