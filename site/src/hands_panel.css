.hands { display: grid; grid-template-columns: minmax(0, 1fr); gap: 0.75rem; margin-bottom: 0.75rem; padding: 0; list-style: none }
.hands li { --gap: 0.5rem; padding: 0.9rem 1.1rem }
.raiser { overflow-wrap: anywhere }
