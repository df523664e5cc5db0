.prose {
  min-width: 0;
  font-family: var(--font-book);
  font-size: 1.13em;
  line-height: 1.6;
  white-space: pre-line;
  overflow-wrap: anywhere;
}

.formula, .as-typed { white-space: pre-wrap }
.as-typed.one-line { white-space: pre }
.displayed { display: block; margin-block: 0.5em; text-align: center }
.operator { margin-inline: 0.22em }
.operator.sign, :is(sub, sup, .scripts) .operator { margin-inline: 0.03em }
sub, sup { font-size: 0.72em; line-height: 0 }
.radicand { border-top: 1px solid }

.scripts, .fraction, .binomial {
  position: relative;
  display: inline-grid;
  margin-inline: 0.12em;
  font-size: 0.85em;
  line-height: 1.2;
  text-align: center;
  vertical-align: middle;
}

.scripts { font-size: 0.7em; text-align: start }
.fraction > :first-child { border-bottom: 1px solid }
.binomial { padding-inline: 0.4em; border-inline: 1.5px solid; border-radius: 0.45em / 50% }

.writing { display: grid; gap: 0.4rem }
code { white-space: nowrap }
textarea { min-height: 5.5rem }
.preview { padding: 0.6rem 0.8rem; border-radius: var(--radius); background: var(--paper) }
