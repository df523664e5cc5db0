# The Gentlest Hint First

This is a forum for a combinatorics circle, where being stuck doesn't spoil the puzzle. A leader posts counting puzzles and marks the solutions that members send in private. Those who have solved a puzzle write hints for it, and judge which of two hints gives away more. The app turns their judgments into a ladder, and a stuck member opens it one hint at a time, from the gentlest. They can ask a hint's author about it in private, or raise a hand when no compared hint is left.

## From a first start to an opened hint
You need Stet, and Node 22.15 or later. Run this in the project's folder, and wait until it says "Open http://127.0.0.1:8081".

    ADMIN_EMAIL=you@example.com ADMIN_PASSWORD=a-long-password stet run --watch

1. Open http://127.0.0.1:8081, and sign in as `you@example.com` with `a-long-password`. You're the circle's first leader.
2. Press **Post a puzzle**. Type `Stairs` as the title and `How many ways are there to climb $10$ stairs, one or two at a time?` as the puzzle, and press **Post**.
3. A leader counts as having solved every puzzle, so you can write hints. Type `It's a Fibonacci number.` under "Write a hint", and press **Add hint**. Add `Try three stairs first.` in the same way.
4. Press **Compare hints**, and then press **This gives away more** under the Fibonacci hint.
5. Open the account menu at the top right, and choose **Sign out**.
6. Press **Create an account**. Enter `di@example.com`, the name `Di` and the password `another-long-password`, and press **Join**.
7. No mail is really sent here, so look in the terminal for the code, which comes after "Your code to join" and looks like `abcd-efgh-jkmn`. Enter it, and press **Join** again.
8. Open **Stairs**, and press **Open the gentlest hint**.

You're now a stuck member who can read "Try three stairs first.", while the stronger hint stays closed. To solve the puzzle, send a solution, and have the leader mark it correct under **Marking**.

## People
Anyone can join with a code that's mailed to them. To go by invitation only, change share/joining.stet. Leaders invite and disable members. Admins are leaders who also give roles, and they can demote or disable each other.

Anyone can take any name, even "Admin" or a classmate's. So go by the "Leader" badge, which comes before a leader's or an admin's name in conversations and on hints.

## Limits
These four hold for every account, and are set in share/limits.stet.
- You can send 200 messages in any 24 hours, over all your conversations. One that's exactly 24 hours old no longer counts.
- A conversation holds 1,000 messages, from both sides together. A full one can still be read, and says that it's full.
- You can write 20 hints for one puzzle, counting withdrawn ones. Rewording isn't writing another.
- You can have three hands up, counting Ready ones, and only one on a puzzle.

You may also run into these.
- One click in People makes a leader, who can then read every solution.
- Marking doesn't tell namesakes apart, or say that a puzzle was edited after a solution was sent.
- Runs of spaces collapse, so a board that's drawn in text loses its shape.
- Hundreds of hints that are full of formulas make a ladder slow to appear.
- A conversation is loaded whole, so one that was flooded before the limits may be too long for a small server.
- Whoever runs the server can read its files, private messages included.

## Formulas
A formula goes between dollar signs, as in `$\binom{2n}{n}$`, or between double ones for a line of its own. That works in puzzles, answer keys, solutions, comments, hints, hands' notes and messages, but not in titles. `\$` is a plain dollar sign, and so is one that's never closed. Write prices with `\$`, since whatever lies between two bare dollar signs is a formula.

These are typeset:

| What | How it's typed |
|-|-|
| Plain characters | Letters, digits and signs. `*` between two terms is a dot, `<=` and `>=` are ≤ and ≥, and `3{,}5` has no space after its comma |
| Groups and scripts | `{…}`, `^` and `_`. `2^10` raises the whole number, and `2^2^n` is a tower |
| Fractions, binomials and square roots | `\frac` `\dfrac` `\tfrac` `\binom` `\dbinom` `\tbinom` `\sqrt` |
| Operations | `\cdot` `\times` `\pm` `\mod` `\bmod` `\sum` `\prod` `\gcd` `\log` `\min` `\max` |
| Relations | `\le` `\leq` `\ge` `\geq` `\ne` `\neq` `\approx` `\equiv` `\mid` `\to` |
| Sets | `\in` `\notin` `\subset` `\subseteq` `\cup` `\cap` `\setminus` `\emptyset` |
| Brackets | `\{` `\}` `\lfloor` `\rfloor` `\lceil` `\rceil`, and `\left` or `\right` before one of those, a round or square bracket, a bar or a slash |
| Greek letters | `\alpha` `\beta` `\lambda` `\pi` `\sigma` `\phi` `\varphi` |
| Other symbols | `\dots` `\ldots` `\cdots` `\infty` `\$` `\%` `\&` `\#` `\_` |
| Spaces | `\,` `\;` and a backslash before a space. Other spaces are ignored, as in TeX |
| Words | `\text{…}`, which may hold those spaces and escaped characters, but no other command, group or formula |

If a formula has anything else, all of it is shown exactly as typed, and the text's other formulas are still typeset. That happens for:
- any other command, such as `\choose`, `\overline`, `\!` or `\\`, or another form of one above, such as `\sqrt[3]{27}` or `\left.`
- an unmatched brace, a missing argument, an empty formula, or very deep nesting, such as seven fractions inside each other
- an argument without braces that's an operation's or a relation's sign, a bar, a bracket, a punctuation mark, a space or a named function, whether typed or pasted, as in `2^-1`, `2^|A|`, `2^(n+1)`, `2^.5`, `2^\log n` or `\binom{n,k}=10`. A script of just a plus or a minus that no term follows, as in `Z^+`, is still typeset
- two digits that touch and would become two arguments, as in `\binom 10 3` or `\binom10 3`. The exception is when they also touch their command and no number comes next, as in `\frac12`
- an argument that would end inside a number, as in `\sqrt16` or `2^1.5`, or two scripts that would read as one, as in `{2^2}^3`
- digits with only spaces between them, which would be drawn as one number, as in `3 1/2` or `(1 10)`. So would `2 .5`. Write `3\,1` for a space that's drawn
- a character that would be misread: `~`, a star that isn't between two terms, as in `A^*` or `|*|*|`, a bare `$` between double ones, `!=` after a space, or a `<=` or `>=` that's part of something else, as in `p<=>q` or `<a,b>=0`
- a `\text` that has the words "end text", which is how a screen reader is told that it has ended, or an unseen character that could turn round what's outside it

Otherwise an argument without braces is one character or command, apart from a script's whole number. So `2^ab` raises just the a, and `2^10` raises the 10.

A few readings may surprise you.
- `i!=j` is a factorial, and `\log_28` has base 28.
- An unclosed `$$` leaves the formulas after it as typed.
- A star becomes a dot in `\log*n`, and beside a pasted sign or bracket, as in `A* ∪ B`.

A message with more than 1,000 characters of formula, counting the dollar signs, is shown whole as typed, and so is its preview. The list of conversations typesets up to 3,000 such characters, from the top, and a line that doesn't fit shows its first 80 characters as typed.

A long formula wraps at its signs, and a piece that's wider than the line is scrolled sideways. Every formula reads from left to right, even among Hebrew or Arabic words.

A screen reader is told where each script, root, fraction, binomial and `\text` begins and ends, so `2^{n+1}` is "2 start exponent n+1 end exponent". The scripts of `\sum` and `\prod` are read as limits, and letters are read one by one. Signs and brackets are left as characters, so set the reader to speak all punctuation.

## What's proved
`stet prove --thorough` proves these rules of the server. The proofs trust Stet's store and sign-in, go by each person's role, and say nothing of panics or speed.
- **The ladder.** A solver is sent each hint on it once, with the right counts, in the order that SPEC.md gives.
- **The button.** A valid press opens just the gentlest hint that you haven't opened, and never an uncompared one without a warning. The same press never works twice, and nothing opens a hint out of turn. An opened hint stays yours, in the same words.
- **Hints.** Only solvers and leaders write or judge them, and each has one say on a pair. Only its author rewords a hint, and only until it's opened or compared. A withdrawal is final, and drops just its author's judgments of that hint.
- **Puzzles and solutions.** Only leaders change puzzles, and one that has a solution or a hint isn't deleted. Only you write your solution, and one waits at a time. Only a leader marks it, and never their own. A mark is final, and a correct one is the only way to become a solver.
- **Searching.** A search lists just the puzzles that have it in their title, their statement or a hint on the ladder that you may read. It quotes the gentlest such hint, and counts the rest.
- **Hands.** You can raise one just when you're stuck, have no compared hint left to open, and are within the limits. It shows the right state. A puzzle's hands go only to its solvers and the leaders, and only leaders are told whose they are. Help out lists no puzzle that you haven't solved.
- **Unopened hints.** The words of a hint that you may not read make no difference to the calls in src/privacy.stet. Those are the members' queries, the button, raising a hand, and rewording, withdrawing or judging a hint.
- **Private text.** Only five functions in src/access.stet open it, though any code can test it against a guess. They give a hint only to a solver, a leader, its author or someone who opened it, and a message only to the asker or the hint's author. They give a hand's note only to its member, a solver or a leader, a solution or its comment only to its sender or a leader, and an answer key only to a leader.
- **Names.** Only a leader changes someone else's name, and a hint's author has the badge just when they're in the saved list of leaders.
- **Messages and limits.** Only someone who opened a hint and its author write in their conversation. Nobody gets past the four limits, given the day's count of messages.
- **Valid requests.** A new solution, a mark, a new hint or a judgment that the rules allow is accepted, and saved as it was sent.

The rules in src/state.stet are also checked on every change. That the list of leaders follows each new role is checked that way, and isn't proved. A start checks just three of those rules on rows that another build saved.

## What's only tested
`stet test --thorough --scripts` tests the rest, and needs Python and Chromium.
- **The page** has no proofs. Tests read its screens, check that it tells the server truly what you saw, and measure its formulas and the hint button. No other browser has been tried, and nor has a real screen reader.
- **Accounts** are only tested, including who may give roles, invite people and disable them.
- **Other secrets** are tested by playing a scene with and without each, and comparing what outsiders are sent. The run lists any call that a scene couldn't try. Apart from hints, only tests show that those five functions are called for the person who is really asking, and that nothing leaks another way.
- **The server's other answers** are only tested. They include the order of the puzzles and of opened hints, which letters a search takes as the same, Help out's order and figures, the day's count of messages, the badge in conversations, that a hand stays up, and that a message or a revision is saved as it was sent.
- **Races, crashes and load** are tested against a plain version of one small circle in src/model.tests, and by flooding the built server.

## For programmers
[NOTES.md](NOTES.md) has the rules, and [AGENTS.md](AGENTS.md) says how to work here. The server is in src/, and the screens are in site/src/.

The page uses Stet's look, data table, pagination, tabs, menus, dialogs, toasts, avatars, icons and relative times. The ladder, the raised hands and Help out are plain lists, since a data table would let their order be sorted away, and People keeps the starter's list. A long conversation has buttons and not a loop's `row_height`, with which Find or a printout would draw all of it, and a screen reader would announce each message that scrolled in. Stet has no part for formulas.

## Putting it online
Stet's pages are experimental. Take a backup before you upgrade from a build that has no raised hands, since going back to it means dropping the hands and the list of leaders.

For a hosting service, run `stet release --verify --target x86_64-linux-gnu` and then `stet deploy docker`, which adds a Dockerfile and out/backup. Ship everything in out/, and give it these settings. `stet doc DEPLOY BACKUPS` has the rest.
- HOST=0.0.0.0 serves other machines, and PORT is 8080 by default. HOSTS lists the names that people call it by, separated by commas, such as circle.example.com or a router's nas.lan or nas.fritz.box. The server refuses any other, apart from an address or a local name such as localhost.
- STET_BEHIND_PROXY=https says that a proxy in front of it handles TLS. With no proxy, as on a local network, set it to `none`. Passwords and cookies then travel unencrypted.
- DATA is the folder that it saves in, which has to be on a disk that lasts. After the first start, set DATA_THERE=1, so that it won't start empty if that disk is missing. Back it up with `out/backup --from FOLDER --to NEW_FOLDER`, and never with cp.
- ADMIN_EMAIL and ADMIN_PASSWORD add an admin, who is the circle's first leader. Use an address that's yours, since its mail can reset the password. If no admin can sign in, a new address adds another.
- SMTP is the mail relay's HOST:PORT, and SMTP_LOGIN is user:password@HOST if it needs a login. MAIL_FROM is the sender's address, and SITE_URL is where a mail's links lead.
