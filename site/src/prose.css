.prose {
  position: relative;
  min-width: 0;
  font-family: var(--font-book);
  font-size: 1.13em;
  line-height: 1.6;
  white-space: pre-line;
  overflow-wrap: anywhere;
}

.formula, .as-typed { white-space: pre-wrap }
.as-typed.one-line { white-space: pre }
.displayed { display: block; margin-block: 0.5em; text-align: center }
