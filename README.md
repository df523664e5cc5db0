# The Gentlest Hint First

A forum for a combinatorics circle. The leader posts counting puzzles and marks members' private solutions. Solvers write hints and judge pairs of them by which gives away more, and the app turns that into a ladder. A stuck member opens the gentlest hint that they haven't seen, and can ask its author about it in private. At a dead end they can raise a hand, and Help out shows solvers where they're needed. The search on the list of puzzles looks in titles, statements and the hints that you may read. Formulas between dollar signs, such as `$\binom{2n}{n}$`, are typeset.

    ADMIN_EMAIL=you@example.com ADMIN_PASSWORD=a-long-password stet run --watch

Open http://127.0.0.1:8081, sign in with those, and post a puzzle. That needs Node 22.15 or later. It also starts with no settings, but then has no leader.

Anyone can join with a code that's mailed to them, which `stet run` prints. To go by invitation only, change share/joining.stet. Leaders invite and disable members. Admins are leaders who also give roles, and can demote or disable each other.

A name doesn't prove who someone is, since anyone can take any name, even "Admin" or a classmate's. Go by the "Leader" badge, which comes before the name of whoever is now a leader or an admin, in conversations and on hints.

[NOTES.md](NOTES.md) has the rules, and what the owner has decided. In src/, start with rows.stet for the data, rules.stet for how it may change, access.stet for who may see it, and ladder.stet and saved_ladder.stet for the order. The screens are in site/src/.

## Limits
These hold for everyone, leaders too, and are set in share/limits.stet.
- A person sends at most 200 messages in any 24 hours, over all their conversations. A message that's exactly 24 hours old no longer counts.
- A conversation holds at most 1,000 messages, from both sides together. A full one can still be read, and says that it's full.
- A person writes at most 20 hints for one puzzle, counting withdrawn ones. Rewording isn't writing another.
- A member has at most three hands up, and one on a puzzle.

What was saved before these limits is all kept. A long conversation opens with its latest messages, and "Show earlier messages" goes back through the rest.

## Formulas
A formula goes between dollar signs, or between double ones for a line of its own. That works in puzzles, answer keys, solutions, comments, hints, hands' notes and messages, but not in titles. `\$` is a plain dollar sign, and so is one that's never closed. Write prices with `\$`, since whatever lies between two bare dollar signs is a formula.

These are typeset:

| What | How it's typed |
|-|-|
| Plain characters | Letters, digits and signs. `*` between two terms is a dot, `<=` and `>=` are ≤ and ≥, and `3{,}5` has no space after its comma |
| Groups and scripts | `{…}`, `^` and `_`. `2^10` raises the whole number, and `2^2^n` is a tower |
| Fractions, binomials and square roots | `\frac` `\dfrac` `\tfrac` `\binom` `\dbinom` `\tbinom` `\sqrt` |
| Operations | `\cdot` `\times` `\pm` `\mod` `\bmod` `\sum` `\prod` `\gcd` `\log` `\min` `\max` |
| Relations | `\le` `\leq` `\ge` `\geq` `\ne` `\neq` `\approx` `\equiv` `\mid` `\to` |
| Sets | `\in` `\notin` `\subset` `\subseteq` `\cup` `\cap` `\setminus` `\emptyset` |
| Brackets | `\{` `\}` `\lfloor` `\rfloor` `\lceil` `\rceil`, and `\left` or `\right` before one of those, a round or square bracket, a bar or a slash |
| Greek letters | `\alpha` `\beta` `\lambda` `\pi` `\sigma` `\phi` `\varphi` |
| Other symbols | `\dots` `\ldots` `\cdots` `\infty` `\$` `\%` `\&` `\#` `\_` |
| Spaces | `\,` `\;` and a backslash before a space. Other spaces are ignored, as in TeX |
| Words | `\text{…}`, which may hold those spaces and escaped characters, but no other command, group or formula |

If a formula has anything else, all of it is shown exactly as typed, with its dollar signs, braces and spaces. The text's other formulas are still typeset. That happens for:
- any other command, such as `\choose`, `\overline`, `\!` or `\\`, or another form of one above, such as `\sqrt[3]{27}` or `\left.`
- an unmatched brace, a missing argument, an empty formula, or very deep nesting, such as seven fractions inside each other
- an argument without braces that's an operation's or a relation's sign, a bar, a bracket, a punctuation mark, a space or a named function, whether typed or pasted, as in `2^-1`, `2^|A|`, `2^(n+1)`, `2^.5`, `2^\log n` or `\binom{n,k}=10`. A script of just a plus or a minus that no term follows, as in `Z^+`, is still typeset
- two digits that touch and would become two arguments, as in `\binom 10 3` or `\binom10 3`. The exception is when they also touch their command and no number comes next, as in `\frac12`
- an argument that would end inside a number, as in `\sqrt16` or `2^1.5`, or two scripts that would read as one, as in `{2^2}^3`
- digits with only spaces between them, which would be drawn as one number, as in `3 1/2` or `(1 10)`. So would `2 .5`. Write `3\,1` for a space that's drawn
- a character that would be misread: `~`, a star that isn't between two terms, as in `A^*` or `|*|*|`, a bare `$` between double ones, `!=` after a space, or a `<=` or `>=` that's part of something else, as in `p<=>q` or `<a,b>=0`
- a `\text` that has the words "end text", which is how a screen reader is told that it has ended, or an unseen character that could turn round what's outside it

Otherwise an argument without braces is one character or command, apart from a script's whole number. So `2^ab` raises just the a, and `2^10` raises the 10.

A message whose formulas have more than 1,000 characters in all, counting their dollar signs, is shown whole as typed, and so is its preview. The list of conversations typesets up to 3,000 characters of formula, from the top. A line that doesn't fit in those shows its first 80 characters as typed.

A long formula wraps at its signs, and a piece of it that's wider than the line is scrolled sideways. Every formula reads from left to right, even among Hebrew or Arabic words.

A screen reader is told where each exponent, subscript, root, fraction, binomial and `\text` begins and ends, in words that aren't drawn. `2^{n+1}` is "2 start exponent n+1 end exponent", and `\frac{a+b}{c}` is "start fraction a+b over c end fraction". The scripts of `\sum` and `\prod` are their upper and lower limits, and letters are read one by one. Signs and brackets are left as characters, so set the reader to speak all punctuation.

## What's proved, and what's tested
### Proved
`stet prove --thorough` proves the rules below, of the server alone. They share these gaps:
- Nothing about the page is proved. It's only tested that it shows what it's sent, and that it tells the server truly what you saw, such as a warning or the words that you judged.
- The proofs go by each person's role. Who may give roles, invite people and disable them is only tested.
- They take Stet's store and sign-in on trust, and say nothing of a call that panics or of how long a reply takes.

**Hints and the ladder**
- **The order.** A solver is sent each hint on the ladder once, with the right counts. The hints go by their share of comparisons in which they gave away more, with uncompared ones last. A tie goes to the older, whatever the clock says.
- **The button.** A press opens the gentlest hint that you haven't opened, lowers your hand on that puzzle, and changes nothing else. It's refused just when you aren't stuck on the puzzle, no hint is left, your screen has the wrong count of opened hints, or the hint is uncompared and your screen gave no warning. So the same press never works twice.
- **No other way in.** Nothing opens two hints at once, a withdrawn one, or one that has a gentler unopened hint before it. Nothing opens one for someone else, or for a solver or a leader.
- **Opened hints stay yours.** Nothing takes one away or changes its words. You're sent just those that you've opened, and whether the next is uncompared. Their order and the picture of the ladder are only tested.
- **Writing and judging.** Only solvers and leaders write or judge hints, and each has one say on a pair. Only its author rewords a hint, and only until it's opened or compared. Writing a hint, judging a pair or taking a judgment back changes nothing else.
- **Withdrawing.** A withdrawn hint never changes again, and can't be judged. Its author's judgments of it go, and nothing else changes. So if nobody else judged it, it adds to no other hint's counts. That's the only way that anyone but its judge changes a judgment.

**Puzzles and solutions**
- **Puzzles.** Only leaders change them. One that has a solution or a hint isn't deleted, and a number is never used again.
- **Solutions.** Only you write yours, and you have at most one waiting for each puzzle. Solvers and leaders send no new ones.
- **Marks.** Only leaders mark, and nobody marks their own. A mark is final. A correct one always makes a solver, and nothing else does.
- **Searching.** The pages list, once each, just the puzzles that fit "All", "To solve" or "Solved" and have the search in their title, their statement, or a hint that you may read and that isn't withdrawn. Ignoring spaces at a search's ends loses no puzzle. If such hints match and the search isn't empty, the card quotes the gentlest and counts the rest, and otherwise it quotes none. That the newest puzzle comes first, and which letters count as the same, are only tested.

**Raised hands**
- **Raising.** You can raise a hand just when you're stuck, your button wouldn't open a compared hint, and you have no hand up on that puzzle and fewer than three in all. Nobody raises or rewords someone else's, and its time never changes. Raising, rewording or lowering changes only that hand.
- **Lowering.** Only you or a leader can lower yours. It goes down when you open one of the puzzle's hints, solve it, become a leader or are disabled, or the puzzle is deleted. That it otherwise stays up is only tested.
- **Seeing them.** You're sent all of your own. A puzzle's hands go only to its solvers and the leaders, oldest first, with the right notes and counts of opened hints, and only leaders are told whose they are. A hand is "Ready" just when its member's button would open a compared hint, and "Needs a hint" just when none is left. That nothing else gives a hand away is only tested.
- **Help out** lists no puzzle that you haven't solved. Which of the rest it lists, its order and its figures are only tested.

**Secrets**
- **Unopened hints.** If you may not read a hint, its words make no difference to anything that a member can look up, a search included. Nor do they to the answer when you press the button, raise a hand, or reword, withdraw or judge a hint. Other actions are only tested for this. src/privacy.stet lists the calls that are covered, and a new one has to be added there.
- **Reading private text.** Only five functions in src/access.stet can read it, though any code can test whether it equals a guess. Each is made for one kind of text, and gives:
  - a hint only to a solver, a leader, its author or someone who opened it
  - a message only to the asker or the hint's author
  - a hand's note only to its member, a solver or a leader
  - a solution or its comment only to its sender or a leader
  - an answer key only to a leader
- **Where that stops.** The function for solutions would open any of these for a leader, or for whoever it's saved under. So it's only tested that leaders can't read other people's messages. For everything but hints, it's also only tested that the right function is called, for the person who is really asking, and that nothing leaks some other way.

**The rest**
- **Names and the "Leader" badge.** Only a leader changes someone else's name. A hint's author has the badge just when they're in a saved list of leaders, which nobody joins without a leader's or an admin's role, or leaves with one. That the list follows each new role is checked on every change, and not proved. The badge in conversations is only tested, and so is filling the list from an earlier build's data.
- **Conversations.** Only the member who opened a hint and its author write in their conversation about it.
- **Limits.** Nobody adds their 21st hint for a puzzle, a conversation's 1,001st message, or a message once their count for the day is 200. A hint or a message that's otherwise allowed is refused only then, and a refused one changes nothing. Counting the day's messages is only tested.
- **Valid requests work.** A new solution, a mark, a new hint or a judgment that the rules allow is accepted, and saved as it was sent. Taking a judgment back works too. A mark or a judgment is refused if it's of words that have since changed. That anything else is saved as it was sent, such as a message or a revised solution, is only tested, and so is that the other requests accept what they should.

### Checked at run time
The rules about saved data, in src/state.stet, are also checked on every change, and none is skipped. Their proofs cover this build's changes, and not rows that another build saved. Of such rows, a start checks only that one solution waits at a time, that a correct mark has made a solver, and that only the stuck have a hand up.

### Only tested
`stet test --thorough --scripts` runs these.
- **Secrets.** Scenes are played with and without each secret, and outsiders have to be sent the same. That covers email addresses, answer keys, solutions, a "Not yet", a mark's comment, unopened hints, who opened a hint, questions, that a hand is up, and whose it is. Some of these scenes find no arguments for a call, such as the one that resets a password, and the run lists those. Another test checks that visitors see nothing of the circle, and that members can't use what's for leaders.
- **A plain version.** Generated steps, with stale screens and power cuts, have to give the same refusals, ladders, hints, searches, solutions, hands and conversations as src/model.tests. It has one puzzle, one leader and three members. Other steps take them past the daily limit as the clock moves. Help out has a plain version of its own, for up to six puzzles, and so has the search, for up to 60.
- **People acting at once.** Every ordered pair of twelve steps, and of eight that bear on a hand, and every order of a few sets of four, is sent to a server that's still saving the first, and has to match the plain version. Four simulations also shuffle the server's own tasks, but only in five to a dozen or so orders each.
- **Load.** Long conversations add nothing to the cost of a member's other screens, and a long search isn't gone through again for each puzzle or hint. The cost of a search or of Help out grows with the hints, and not with their pairs. test/flood.py, which needs Python, floods the built server with hints, messages and hands, which have to stop exactly at their limits, and then reads Help out and searches among 300 puzzles, with 20 of the longest hints each.
- **The page.** Its screens and their figures, lost replies and crashes, and that typing outlasts a look at another tab or section. Formulas are tested on generated texts whose meaning is known, and their spacing and where their parts are drawn are measured in Chromium, which those tests need. No two formulas of up to five letters, digits, scripts, roots, fractions and binomials are read out alike, and deeper nests are sampled. That goes by the page's text, and hasn't been tried with a real screen reader. REVIEWS.md lists readings that may surprise a writer, such as `i!=j`, which the owner has left as they are.
- **Formulas' arguments and numbers.** Each kind of sign is tried as an argument without braces, in ten places. In every formula of up to six digits, spaces, scripts, fractions and roots, the numbers that are drawn are those that were typed.
- **Narrow windows and other directions.** The hint button, its warning and the picture are measured for ladders of 2 to 600 hints, from 360 to 2,560 pixels. test/line_breaks.py and test/directions.py measure where each character of generated formulas is drawn, on phones and among Hebrew and Arabic words. They need Python and Chromium, and no other browser has been tried.
- **Heavy conversations.** For nine kinds of heavy message, the page's elements stay under a bound while every message is reached. test/heavy_conversations.py times a day's 200 in Chromium, by link, address and reload. Only the screen of conversations has such a bound, so hundreds of hints that are full of formulas still make a ladder slow.

Whoever runs the server can read its files, private messages included.

## Parts of the page
The page uses Stet's look, data table, pagination, tabs, menus, dialogs, toasts, avatars, icons and relative times. The ladder, the raised hands and Help out are plain lists and not data tables, since their order is the point and mustn't be sorted away. A long conversation has buttons and not a loop's `row_height`, since the browser's Find or a printout would then draw all of it, and a screen reader would announce each message as it scrolled in. The People screen keeps the starter's list. Stet has no part for formulas here, so site/src/formula.stet reads a small subset of TeX.

## Putting it online
Stet's pages are experimental, and `stet doc KNOWN.pages` lists their known bugs.

Take a backup before you upgrade from a build that has no raised hands. Its data opens as it is, but it won't start on that data again unless you let it drop the hands and the list of leaders, as its log explains.

For a hosting service, run `stet release --verify --target x86_64-linux-gnu` and then `stet deploy docker`, which adds a Dockerfile and out/backup. Ship everything in out/, and give it these settings. `stet doc DEPLOY BACKUPS` has the rest.
- HOST=0.0.0.0 serves other machines, and PORT is 8080 by default. HOSTS lists the names that people call it by, separated by commas, such as circle.example.com or a router's nas.lan or nas.fritz.box. The server refuses any other, apart from an address or a local name such as localhost.
- STET_BEHIND_PROXY=https says that a proxy in front of it handles TLS. With no proxy, as on a local network, set it to `none`. Passwords and cookies then travel unencrypted.
- DATA is the folder that it saves in, which has to be on a disk that lasts. After the first start, set DATA_THERE=1, so that it won't start empty if that disk is missing. Back it up with `out/backup --from FOLDER --to NEW_FOLDER`, and never with cp.
- ADMIN_EMAIL and ADMIN_PASSWORD add an admin, who is the circle's first leader. Use an address that's yours, since its mail can reset the password. If no admin can sign in, a new address adds another.
- SMTP is the mail relay's HOST:PORT, and SMTP_LOGIN is user:password@HOST if it needs a login. MAIL_FROM is the sender's address, and SITE_URL is where a mail's links lead.
