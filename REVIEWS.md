# Reviews

## 2027-01-09, of 687b50f
Three bugs, all in how the page is drawn. I found no leak, lost data, panic or wrong order.

### Bugs
**1. A long ladder pushes the hint button out of reach, and cuts off the spoiler warning.**
- Input: four solvers write 15 hints each for one puzzle, which is within the limits. A stuck member opens the puzzle in a window 1,280 or 1,920 pixels wide.
- Right: they can press "Open the gentlest hint", as SPEC.md says, and read the warning that the next hint is uncompared, as NOTES.md says.
- Seen: the picture of the ladder runs out of its box, and takes the button and the warning under the "Your solution" form. With 50 hints half of the button is covered. From 59 all of it is, so it can't be clicked, and the warning reads "Nobody has com".
- On a phone it starts much sooner. At 390 pixels the page scrolls sideways with 12 hints. With 20 the warning is cut off at "so it ma", and with 40 the whole button is off the screen.

**2. Some arguments that need braces are typeset with another meaning.**
- Input: a statement with `$2^|A|$`, `$\binom 10 3$`, `$\frac 10 2$`, `$\sqrt|x|$` or `$2^\log n$`.
- Right: each is shown as typed, as `$2^(n+1)$` and `$\binom 5 10$` are, or else with its writer's meaning. NOTES.md allows nothing else, and README.md lists "an argument that needs braces" as shown as typed.
- Seen: `2^|A|` raises only the first bar, and is read out as "2 start exponent | end exponent A|". `\binom 10 3` is 1 choose 0, times 3, and `\frac 10 2` is 1/0 followed by 2. `\sqrt|x|` has only a bar under the root, and `2^\log n` raises only "log".

**3. Among Hebrew or Arabic words, a formula is reversed or split.**
- Input: these lines in a statement. Hints do the same.

      الجواب هو $10 - 3$ نعم
      התשובה היא $2^{10} - 1$ כן
      יש $2n+1$ דרכים

- Right: 10 − 3, 2¹⁰ − 1 and 2n + 1, as among English words. NOTES.md says that members write in any language, and that a formula keeps its meaning or is shown as typed.
- Seen, from left to right: "3 − 10", and "1 − ¹⁰2". In the third, the first Hebrew word is drawn between the "2" and the "n + 1". Likewise `$5!$` becomes "!5".

### For the owner to decide
NOTES.md already names the first four. I tried each, and each could hurt someone.
- **One solver can put a spoiler first.** A gentle hint had been found the gentler in 5 of 6 comparisons. A solver then wrote "The answer is 89." and judged it gentler than another hint, once. A stuck member's first press opened it, with no warning.
- **A known spoiler gets no warning.** If the next hint gave away more in every comparison, the button doesn't say so. The member can't raise a hand instead, and is told "Your next hint has been compared. Open that before you raise a hand."
- **Namesakes look the same in Marking.** With two members of one name, neither the queue, the solution nor the confirmation tells them apart, and a correct mark is final.
- **A search misses a hint that you opened and that was then withdrawn,** though you can still read it. Its conversation doesn't say that it was withdrawn either. Only the puzzle's screen does.
- **A line can break between a base and its exponent.** At 360 pixels, `There are $2^{n-1}$ ways` can end one line with "There are 2".
- **Runs of spaces outside a formula collapse,** so a board or a triangle that's drawn in text loses its shape.
- **`2^10` raising the whole number** also turns TeX's `\log_28` into a logarithm to base 28, and `2^23^4` into a tower. `\phi` and `\varphi` are drawn alike.
- **A very long word in a title or a name widens a phone's page.** A member who is named with 100 W's makes the leader's Marking screen four screens wide.

### What the proofs would let through
In a scratch copy I made these four changes together, and `stet prove --thorough` still passed. The program itself does none of them. README.md now says that each is only tested.
- A query sends a leader every private message, by passing each to `access.solution_part`.
- Sending a solution lowers your raised hand.
- `people.set_role` doesn't ask for an admin.
- A long message is saved as "x".

### What I tried
All of it was on the built server, over HTTP and in Chromium.
- **Strangers and roles:** a visitor's and a member's calls to what isn't theirs, a leader giving roles, invitations of people who have joined or been invited, and saves that were under way as their sender was demoted or disabled. Each was refused.
- **Repeats and races:** ten judges at once, a withdrawal and a kill, against a ladder worked out separately. Then six presses at once for each hint, double clicks, a held Enter key, and a revision during marking.
- **Typing:** a mark or a withdrawal in the middle of an edit, which is then quoted, and a second person on the same browser, who finds no draft. Also nine tabs, and a restart under them.
- **Searching:** several alphabets, loose accents, signs, odd addresses, and a slow or dead connection. Over 120,000 searches, a right guess at an unopened hint took no longer than a wrong one.
- **Sizes:** 10,000-character formulas drew in under a second. With 60 formulas in each hint, a ladder of 90 drew in 2.4 seconds, and one of 600 in 14. A day's 200 longest messages opened at once on a 200 MB server.
- **Not tried:** a conversation of 1,000 messages, data from an earlier build, other browsers, and a real screen reader.
