.needs { display: grid; grid-template-columns: minmax(0, 1fr); gap: 0.75rem; padding: 0; list-style: none }
.card { display: flex; flex-wrap: wrap; align-items: center; gap: 0.75rem 1.5rem; padding: 0.9rem 1.1rem }
.card > .stack { --gap: 0.35rem; flex: 1 1 18rem; min-width: 0 }
h2 { overflow-wrap: anywhere }
h2 a { color: inherit; text-decoration: none }
h2 a:hover { text-decoration: underline }
