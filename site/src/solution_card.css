.solution { --gap: 0.6rem }
.answer { font-size: 1.15rem; font-weight: 700 }

blockquote {
  margin: 0;
  padding: 0.6rem 0.8rem;
  border: 0;
  border-radius: var(--radius);
  background: var(--paper);
  color: inherit;
}
