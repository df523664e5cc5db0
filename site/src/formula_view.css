.sr-only { white-space: pre }
.run { white-space: pre }

/* As a grid, this keeps its baseline while it scrolls, and asks no width of what's around it. The
   padding holds what leans out of an italic letter. */
.long-run { display: inline-grid; grid-template-columns: minmax(0, max-content); max-width: 100%; margin-inline: -0.15em }
.long-run > span { position: relative; padding-inline: 0.15em; overflow: auto hidden }

/* It takes the pointer even on a card, whose words let that through to a link. */
.long-run > span { pointer-events: auto }

/* A bar that's always drawn shows that there's more, where a phone's own would be hidden. */
.long-run > span { scrollbar-color: auto; scrollbar-width: auto }
.long-run > span::-webkit-scrollbar { height: 5px }
.long-run > span::-webkit-scrollbar-thumb { border-radius: 3px; background: var(--muted-foreground) }

.operator { margin-inline: 0.22em }
.operator.sign, :is(sub, sup, .scripts) .operator { margin-inline: 0.03em }
.operator.word { margin-inline: 0.22em }
.operator.word.sign { margin-inline-start: 0.03em }
.thin-space { margin-inline-start: 0.167em }

/* Each part has a box that holds all of it, so no bar or neighbor is drawn through another. */
sub, sup { position: static; display: inline-block; font-size: 0.72em; line-height: 1.1 }
sup { vertical-align: 0.55em }
sub { vertical-align: -0.35em }

.cornered { position: relative; display: inline-flex }
.cornered > :first-child { line-height: 1.2 }
.corners { display: flex; flex-direction: column; text-align: start }
.corners > sub { margin-top: auto }

.root { position: relative; display: inline-block; margin-top: 2px; padding-left: 0.6em; line-height: 1.2 }
.root > svg { position: absolute; top: 0; left: 0; width: 0.6em; height: 100%; overflow: visible }
.root path { fill: none; stroke: currentColor; vector-effect: non-scaling-stroke }
.radicand { display: block; padding-inline: 0.1em; border-top: 1px solid }

.scripts, .fraction, .binomial {
  position: relative;
  display: inline-grid;
  margin-inline: 0.12em;
  font-size: 0.85em;
  line-height: 1.2;
  text-align: center;
  vertical-align: middle;
}

.scripts { font-size: 0.7em; text-align: start }
.fraction > :first-child { border-bottom: 1px solid }
.binomial { padding-inline: 0.4em; border-inline: 1.5px solid; border-radius: 0.45em / 50% }
