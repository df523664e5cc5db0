.own-hand { --gap: 0.5rem }
.facts button { font-size: inherit }
