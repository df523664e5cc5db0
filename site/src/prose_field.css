.writing { display: grid; gap: 0.4rem }
code { white-space: nowrap }
textarea { min-height: 5.5rem }
.preview { padding: 0.6rem 0.8rem; border-radius: var(--radius); background: var(--paper) }
