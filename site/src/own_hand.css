.own-hand { --gap: 0.5rem }
