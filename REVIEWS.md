# Reviews
The six bugs below have been fixed. So have a line that broke before an exponent, and spaces that were dropped between numbers. The owner has left the other things to decide as they are.

## 2027-01-09, of 687b50f
Three bugs, all in how the page is drawn. I found no leak, lost data, panic or wrong order.

### Bugs
**1. A long ladder pushes the hint button out of reach, and cuts off the spoiler warning.**
- Input: four solvers write 15 hints each for one puzzle, which is within the limits. A stuck member opens the puzzle in a window 1,280 or 1,920 pixels wide.
- Right: they can press "Open the gentlest hint", as SPEC.md says, and read the warning that the next hint is uncompared, as NOTES.md says.
- Seen: the picture of the ladder runs out of its box, and takes the button and the warning under the "Your solution" form. With 50 hints half of the button is covered. From 59 all of it is, so it can't be clicked, and the warning reads "Nobody has com".
- On a phone it starts much sooner. At 390 pixels the page scrolls sideways with 12 hints. With 20 the warning is cut off at "so it ma", and with 40 the whole button is off the screen.

**2. Some arguments that need braces are typeset with another meaning.**
- Input: a statement with `$2^|A|$`, `$\binom 10 3$`, `$\frac 10 2$`, `$\sqrt|x|$` or `$2^\log n$`.
- Right: each is shown as typed, as `$2^(n+1)$` and `$\binom 5 10$` are, or else with its writer's meaning. NOTES.md allows nothing else, and README.md lists "an argument that needs braces" as shown as typed.
- Seen: `2^|A|` raises only the first bar, and is read out as "2 start exponent | end exponent A|". `\binom 10 3` is 1 choose 0, times 3, and `\frac 10 2` is 1/0 followed by 2. `\sqrt|x|` has only a bar under the root, and `2^\log n` raises only "log".

**3. Among Hebrew or Arabic words, a formula is reversed or split.**
- Input: these lines in a statement. Hints do the same.

      الجواب هو $10 - 3$ نعم
      התשובה היא $2^{10} - 1$ כן
      יש $2n+1$ דרכים

- Right: 10 − 3, 2¹⁰ − 1 and 2n + 1, as among English words. NOTES.md says that members write in any language, and that a formula keeps its meaning or is shown as typed.
- Seen, from left to right: "3 − 10", and "1 − ¹⁰2". In the third, the first Hebrew word is drawn between the "2" and the "n + 1". Likewise `$5!$` becomes "!5".

### For the owner to decide
NOTES.md already names the first four. I tried each, and each could hurt someone.
- **One solver can put a spoiler first.** A gentle hint had been found the gentler in 5 of 6 comparisons. A solver then wrote "The answer is 89." and judged it gentler than another hint, once. A stuck member's first press opened it, with no warning.
- **A known spoiler gets no warning.** If the next hint gave away more in every comparison, the button doesn't say so. The member can't raise a hand instead, and is told "Your next hint has been compared. Open that before you raise a hand."
- **Namesakes look the same in Marking.** With two members of one name, neither the queue, the solution nor the confirmation tells them apart, and a correct mark is final.
- **A search misses a hint that you opened and that was then withdrawn,** though you can still read it. Its conversation doesn't say that it was withdrawn either. Only the puzzle's screen does.
- **A line can break between a base and its exponent.** At 360 pixels, `There are $2^{n-1}$ ways` can end one line with "There are 2".
- **Runs of spaces outside a formula collapse,** so a board or a triangle that's drawn in text loses its shape.
- **`2^10` raising the whole number** also turns TeX's `\log_28` into a logarithm to base 28, and `2^23^4` into a tower. `\phi` and `\varphi` are drawn alike.
- **A very long word in a title or a name widens a phone's page.** A member who is named with 100 W's makes the leader's Marking screen four screens wide.

### What the proofs would let through
In a scratch copy I made these four changes together, and `stet prove --thorough` still passed. The program itself does none of them. README.md now says that each is only tested.
- A query sends a leader every private message, by passing each to `access.solution_part`.
- Sending a solution lowers your raised hand.
- `people.set_role` doesn't ask for an admin.
- A long message is saved as "x".

### What I tried
All of it was on the built server, over HTTP and in Chromium.
- **Strangers and roles:** a visitor's and a member's calls to what isn't theirs, a leader giving roles, invitations of people who have joined or been invited, and saves that were under way as their sender was demoted or disabled. Each was refused.
- **Repeats and races:** ten judges at once, a withdrawal and a kill, against a ladder worked out separately. Then six presses at once for each hint, double clicks, a held Enter key, and a revision during marking.
- **Typing:** a mark or a withdrawal in the middle of an edit, which is then quoted, and a second person on the same browser, who finds no draft. Also nine tabs, and a restart under them.
- **Searching:** several alphabets, loose accents, signs, odd addresses, and a slow or dead connection. Over 120,000 searches, a right guess at an unopened hint took no longer than a wrong one.
- **Sizes:** 10,000-character formulas drew in under a second. With 60 formulas in each hint, a ladder of 90 drew in 2.4 seconds, and one of 600 in 14. A day's 200 longest messages opened at once on a 200 MB server.
- **Not tried:** a conversation of 1,000 messages, data from an earlier build, other browsers, and a real screen reader.

## 2027-01-09, of 8b7ccf8
A second look at the same code, where the review above didn't go. Three more bugs, again all in the page. I found no leak, lost data, panic or wrong order.

### Bugs
**1. A day's messages, if they're full of formulas, freeze their reader's tab for minutes.**
- Input: a member opens a hint, and sends its author 200 messages. Each is `a^b` 666 times between two dollar signs, which is 2,000 characters, so all of it is within the limits. The author reloads the conversation, or opens it by its address, and types a letter.
- Right: it's ready in seconds, as it is for 200 plain messages of that length, which took 4. NOTES.md only expects trouble from a conversation that was flooded before the limits, and messages can't be deleted.
- Seen: in two runs it took 54 and 61 seconds to appear, and the tab then hung for about 3 and 6 minutes more. Opened by its link in Questions, it took 15 seconds, and then 0.4 for each key.
- It takes a member who means harm. With 1,000 ordinary messages of two formulas each, a reload took 11 seconds.

**2. On a phone, a long formula breaks in the middle of a number.**
- Input: a statement of just `$1+10+45+120+210+252+210+120+45+10+1=1024$`, in a window 390 pixels wide.
- Right: each number stays whole, since NOTES.md says that a formula keeps its meaning. There are eleven signs to break at.
- Seen: the first line ends "+ 210 + 1", and the second begins "20 + 45". Likewise `$10!=10\cdot9\cdot8\cdot7\cdot6\cdot5\cdot4\cdot3\cdot2\cdot1=3628800$` ends its line with "= 36", and has "28800" on the next. At 375 pixels, `$1+2+4+8+16+32+64+128+256+512+1024+2048=4095$` splits 256 into 2 and 56.

**3. A missing argument is filled with the sign that follows it.** This is close to bug 2 of the review above.
- Input: `$\binom{n,k}=10$`, `$\frac{1/2}+x$` and `$\binom n+k k$`. Also `$2^−1$` with a pasted minus sign (U+2212), and `$2^.5$`.
- Right: each is shown as typed. README.md says so of "a missing argument", and of "an argument that needs braces", such as `2^-1`.
- Seen: "n, k" choose "=", followed by 10. Then 1/2 over "+", followed by x, and n choose "+", followed by kk. The last two raise only the minus sign or the dot.

### For the owner to decide
README.md or NOTES.md already names the first three.
- **Spaces in a formula are dropped, even between numbers.** `$3 1/2$` is drawn as 31/2, and the cycles `$(1 10)(2 3)$` as (110)(23).
- **`!=` with no space before it is a factorial,** so `$i!=j$` is drawn as i! = j.
- **Nothing says that a puzzle has been edited.** I changed "10 steps" to "11 steps", and the key from 89 to 144, while a solution was waiting. Marking showed its 89 under the new puzzle and key, with no sign that it was sent for the old one.
- **One click makes someone a leader or an admin, with no question.** A slip on "Make leader" lets a pupil read every solution, answer key and hint, and lowers their hands for good.
- **A conversation opens at its oldest message, and is marked read at once.** With 20 messages the new one is two screens down, and with 1,000 it's a hundred.
- **A fraction's main bar isn't level with what's beside it.** In `$x=\frac{\frac{\binom{n}{2}}{2}}{3}$` the equals sign points at the inner bar. Only a few pixels of length say which bar is the main one.
- **Copying a formula copies the screen reader's words.** A member who pastes `$2^{n-1}$` from the puzzle into a question sends "2 start exponent n−1 end exponent".
- **One unclosed `$$` stops every later formula from being typeset,** as in `$$x^2$ then $\binom{n}{2}$`.
- **On a phone,** "Next page" leaves you at the bottom of the next page of puzzles. In People, an address of 23 characters is enough to cut off the role.

### What I tried
All but the clock was on the built server, over HTTP and in Chromium.
- **Earlier builds:** data from 65ab5bf, f4fb8e7 and 2e0f9f9, with 1,200 messages, 27 hints by one solver, and invited and disabled leaders, and a tab left open through the upgrade. It all opened, and going back was refused, as README.md says.
- **The data folder:** a second server on it, a changed byte and a missing file were each refused. A file cut short lost its end, with a warning in the log. A link to the folder worked, and puzzles kept their order when a scene set the clock back.
- **A full conversation:** 999 of the longest messages opened in under 2 seconds on a 200 MB server. Of four calls at once for the 1,000th, one was accepted.
- **Accounts:** an invitation from its mail to a new password, joining with an invited address, ADMIN_EMAIL set to a member's address, and two admins demoting each other 100 times. Tabs that were open as their owner was demoted or disabled were sent no new hint, and Back after signing out showed nothing.
- **Hostile input:** 40,000 calls with mixed-up ids and numbers, and 40,000 random texts in a preview. Also markup in titles, names and hints, a call from another site, and secrets in the documents that the server draws.
- **Doing things twice or late:** typing during a slow send, two leaders editing one puzzle, Back from a confirmation or after posting, deleting a puzzle under someone's typing, and double clicks and taps while comparing.
- **Not tried:** `stet deploy docker`, out/backup and the verifying in `stet release --verify`, whose tools aren't installed here. Nor real mail, other browsers or a real screen reader.
