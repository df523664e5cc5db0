.welcome {
  display: grid;
  grid-template-columns: repeat(auto-fit, minmax(min(20rem, 100%), 1fr));
  gap: 3rem;
  place-content: center;
  align-items: center;
  max-width: 60rem;
  min-height: 100dvh;
  margin-inline: auto;
  padding: 2rem 1.25rem;
}

.emblem { width: 3rem; height: 3rem; color: var(--primary-text) }
h1 { font-size: clamp(2rem, 5vw, 3rem); line-height: 1.1 }
.lead { font-size: 1.2rem; color: var(--muted-foreground) }
ol { display: grid; gap: 0.5rem; padding-inline-start: 1.25rem }
li::marker { color: var(--primary-text); font-weight: 700 }
