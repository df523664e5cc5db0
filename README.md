# The Gentlest Hint First

A forum for a combinatorics circle. The leader posts counting puzzles and marks members' private solutions. Solvers write hints and judge pairs of them by which gives away more, and the app turns that into a ladder. A stuck member opens the gentlest hint that they haven't seen, and can ask its author about it in private. At a dead end they can raise a hand, and Help out shows solvers where they're needed. The search on the list of puzzles looks in titles, statements and the hints that you may read. Formulas between dollar signs, such as `$\binom{2n}{n}$`, are typeset.

    ADMIN_EMAIL=you@example.com ADMIN_PASSWORD=a-long-password stet run --watch

Open http://127.0.0.1:8081, sign in with those, and post a puzzle. That needs Node 22.15 or later. It also starts with no settings, but then has no leader.

Anyone can join with a code that's mailed to them, which `stet run` prints. To go by invitation only, change share/joining.stet. Leaders invite and disable members. Admins are leaders who also give roles, and can demote or disable each other.

A name doesn't prove who someone is, since anyone can take any name, even "Admin" or a classmate's. Go by the "Leader" badge, which comes before the name of whoever is now a leader or an admin, in conversations and on hints.

[NOTES.md](NOTES.md) has the rules, and what the owner has decided. In src/, start with rows.stet for the data, rules.stet for how it may change, access.stet for who may see it, and ladder.stet and saved_ladder.stet for the order. The screens are in site/src/.

## Limits
These hold for everyone, leaders too, and are set in share/limits.stet.
- A person sends at most 200 messages in any 24 hours, over all their conversations. A message that's exactly 24 hours old no longer counts.
- A conversation holds at most 1,000 messages, from both sides together. A full one can still be read, and says that it's full.
- A person writes at most 20 hints for one puzzle, counting withdrawn ones. Rewording isn't writing another.
- A member has at most three hands up, and one on a puzzle.

What was saved before these limits is all kept.

## Formulas
A formula goes between dollar signs, or between double ones for a line of its own. That works in puzzles, answer keys, solutions, comments, hints, hands' notes and messages, but not in titles. `\$` is a plain dollar sign, and so is one that's never closed. Write prices with `\$`, since whatever lies between two bare dollar signs is a formula.

These are typeset:

| What | How it's typed |
|-|-|
| Plain characters | Letters, digits and signs. `*` between two terms is a dot, `<=` and `>=` are ≤ and ≥, and `3{,}5` has no space after its comma |
| Groups and scripts | `{…}`, `^` and `_`. `2^10` raises the whole number, and `2^2^n` is a tower |
| Fractions, binomials and square roots | `\frac` `\dfrac` `\tfrac` `\binom` `\dbinom` `\tbinom` `\sqrt` |
| Operations | `\cdot` `\times` `\pm` `\mod` `\bmod` `\sum` `\prod` `\gcd` `\log` `\min` `\max` |
| Relations | `\le` `\leq` `\ge` `\geq` `\ne` `\neq` `\approx` `\equiv` `\mid` `\to` |
| Sets | `\in` `\notin` `\subset` `\subseteq` `\cup` `\cap` `\setminus` `\emptyset` |
| Brackets | `\{` `\}` `\lfloor` `\rfloor` `\lceil` `\rceil`, and `\left` or `\right` before one of those, a round or square bracket, a bar or a slash |
| Greek letters | `\alpha` `\beta` `\lambda` `\pi` `\sigma` `\phi` `\varphi` |
| Other symbols | `\dots` `\ldots` `\cdots` `\infty` `\$` `\%` `\&` `\#` `\_` |
| Spaces | `\,` `\;` and a backslash before a space. Other spaces are ignored, as in TeX |
| Words | `\text{…}`, which may hold those spaces and escaped characters, but no other command, group or formula |

If a formula has anything else, all of it is shown exactly as typed, with its dollar signs, braces and spaces. The text's other formulas are still typeset. That happens for:
- any other command, such as `\choose`, `\overline`, `\!` or `\\`, or another form of one above, such as `\sqrt[3]{27}` or `\left.`
- an unmatched brace, a missing argument, an empty formula, or very deep nesting, such as seven fractions inside each other
- an argument that needs braces, as in `2^(n+1)`, `2^-1` or `\sqrt16`, or two scripts that would read as one, as in `{2^2}^3`
- a character that would be misread: `~`, a star that isn't between two terms, as in `A^*` or `|*|*|`, a bare `$` between double ones, `!=` after a space, or a `<=` or `>=` that's part of something else, as in `p<=>q` or `<a,b>=0`
- a `\text` that has the words "end text", which is how a screen reader is told that it has ended

A screen reader is told where each exponent, subscript, root, fraction, binomial and `\text` begins and ends, in words that aren't drawn. `2^{n+1}` is "2 start exponent n+1 end exponent", and `\frac{a+b}{c}` is "start fraction a+b over c end fraction". The scripts of `\sum` and `\prod` are their upper and lower limits, and letters are read one by one. Signs and brackets are left as characters, so set the reader to speak all punctuation.

## What's proved, and what's tested
### Proved
`stet prove --thorough` proves these of the server. The proofs take Stet's store and sign-in on trust, and say nothing of a call that panics.
- **The order.** A solver is sent each hint on the ladder once, with its counts from the saved judgments. They go by share, with uncompared hints last and ties to the smaller id. A new hint gets a greater id than the puzzle's others, whatever the clock says, so a tie goes to the older.
- **The leader's mark.** On the ladder and on an opened hint, an author is flagged just when they're in the saved list of leaders. Nobody joins that list without a leader's or an admin's role, or leaves it with one. That each change of role reaches the list is checked on every change, and a start adds the leaders that an earlier build made. The mark in conversations is only tested.
- **A press.** It succeeds just when the member is still stuck, their screen has the right count of opened hints, and a hint is left, unless that hint is uncompared and their screen says that it gave no warning. It then opens the gentlest that they haven't opened and lowers their hand on that puzzle. Nothing else changes, and the same press is refused from then on. They're sent just the hints that they've opened, in their saved words, and whether the next is uncompared. The order of those and the picture of the ladder are only tested.
- **Opening, by any mutation.** None opens two hints, a withdrawn one, one that has a gentler unopened hint before it, or one for someone else, a solver or a leader. None takes an opened hint away or changes its words.
- **Solutions.** Only you write yours, and solvers and leaders send no new ones. You have at most one waiting for each puzzle. Only leaders mark, and nobody marks their own. A mark is final. A correct one always makes a solver, and nothing else does.
- **Who changes the rest.** Only leaders change puzzles or other people's names. A puzzle in use isn't deleted, and a new one gets a greater number than any that was given before. Only solvers and leaders write or judge hints, with one say each on a pair. Only its author rewords a hint, and only while it's unopened and uncompared. A withdrawn hint never changes again, and isn't judged. Only a hint's opener and its author write in their conversation.
- **Decoys.** A withdrawal removes its author's judgments of that hint, and no others. So if nobody else judged it, no saved judgment names it any more. That's the only way that anyone but its judge changes a judgment.
- **Raising a hand.** It succeeds just when the member is stuck, their button wouldn't open a compared hint, and they have no hand up on that puzzle and fewer than three in all. Raising, rewording or lowering changes only that one hand. No mutation raises or rewords someone else's or changes a hand's time, and only a leader lowers another member's. A hand is down once its member opens one of the puzzle's hints, solves it, is listed as a leader or is disabled, or the puzzle is deleted. That it otherwise stays up through a leader's changes is only tested.
- **Seeing hands.** A member is sent all of their own hands. A puzzle's hands go only to its solvers and the leaders, oldest first, with their saved notes and counts of opened hints, and only leaders are sent a name or an id. In both lists, a hand is Ready just when its member's button would open a compared hint, and needs a hint just when none is left. Help out lists no puzzle that you haven't solved. Which of the rest it lists, its order and its figures are only tested, and so is that nothing else gives a hand away.
- **Searching.** The pages list just the puzzles that fit "All", "To solve" or "Solved" and have the search in their title, their statement, or a hint on their ladder that the searcher may read. None is listed twice, and ignoring spaces at a search's ends loses no puzzle. A card quotes a hint just when the search isn't empty and such a hint matches. It's that puzzle's gentlest match, in its saved words, and the count is of the other matches. The puzzles go by their ids, and it's only tested that those put the newest first. Which letters count as the same is left to Stet's library, and only tested.
- **Limits.** No mutation adds someone's 21st hint for a puzzle, a conversation's 1,001st message, or a message from someone whose count for the day has reached 200. A hint or a message that's otherwise allowed is refused just in those cases, and then changes nothing. Counting the day's messages is only tested.
- **Valid requests work.** A solution, a mark, a hint or a judgment that the rules allow is accepted, and saved as it was sent. So is taking a judgment back. Writing, judging and taking back change only the one hint or say, and withdrawing changes only the hint and its author's judgments of it. A mark or a judgment is refused if the words have changed since they were read. That the other mutations accept what they should is only tested.
- **Unopened hints stay secret.** If a member may not read a hint, its words make no difference to the reply or the refusal that they get from any query that's open to members, a search included, or from a press, a raised hand, or a hint's rewording, withdrawal or judgment. src/privacy.stet lists those calls, so it doesn't cover one that's added until that's listed too. The other mutations are only tested for this, and nothing checks how long a reply takes.
- **Who reads the rest.** Hints, solutions, messages, hands' notes and answer keys are stored so that just five functions in access.stet can read them, though any code can test whether one equals a guess. Those give a hint only to a solver, a leader, its author or someone who opened it, a message only to the asker or the author, a note only to its member, a solver or a leader, and a solution or its comment only to its sender or a leader. The answer key's function needs a leader, by its type. For all but hints, it's only tested that queries pass them the real caller and leak nothing some other way.

### Checked at run time
The rules about saved data, in src/state.stet, are also checked on every change, and none is skipped. Their proofs cover this build's changes, and not rows that another build saved. Of such rows, a start checks only that one solution waits at a time, that a correct mark has made a solver, and that only the stuck have a hand up.

### Only tested
`stet test --thorough --scripts` runs these.
- **Secrets.** Scenes are played with and without each secret, and outsiders have to be sent the same. That covers email addresses, answer keys, solutions, a "Not yet", a mark's comment, unopened hints, who opened a hint, questions, that a hand is up, and whose it is. Some of these scenes find no arguments for a call, such as the one that resets a password, and the run lists those. Another test checks that visitors see nothing of the circle, and that members can't use what's for leaders.
- **A plain version.** Generated steps, with stale screens and power cuts, have to give the same refusals, ladders, hints, searches, solutions, hands and conversations as src/model.tests. It has one puzzle, one leader and three members. Other steps take them past the daily limit as the clock moves. Help out has a plain version of its own, for up to six puzzles, and so has the search, for up to 60.
- **People acting at once.** Every ordered pair of twelve steps, and of eight that bear on a hand, and every order of a few sets of four, is sent to a server that's still saving the first, and has to match the plain version. Four simulations also shuffle the server's own tasks, but only in five to a dozen or so orders each.
- **Load.** Long conversations add nothing to the cost of a member's other screens, and a long search isn't gone through again for each puzzle or hint. The cost of a search or of Help out grows with the hints, and not with their pairs. test/flood.py, which needs Python, floods the built server with hints, messages and hands, which have to stop exactly at their limits, and then reads Help out and searches among 300 puzzles, with 20 of the longest hints each.
- **The page.** Its screens and their figures, lost replies and crashes, and that typing outlasts a look at another tab or section. Formulas are tested on generated texts whose meaning is known, and their spacing and where their parts are drawn are measured in Chromium, which those tests need. No two formulas of up to five letters, digits, scripts, roots, fractions and binomials are read out alike, and deeper nests are sampled. That goes by the page's text, and hasn't been tried with a real screen reader. Nothing about the page is proved.

Whoever runs the server can read its files, private messages included.

## Parts of the page
The page uses Stet's look, data table, pagination, tabs, menus, dialogs, toasts, avatars, icons and relative times. The ladder, the raised hands and Help out are plain lists and not data tables, since their order is the point and mustn't be sorted away. The People screen keeps the starter's list. Stet has no part for formulas here, so site/src/formula.stet reads a small subset of TeX.

## Putting it online
Stet's pages are experimental, and `stet doc KNOWN.pages` lists their known bugs.

Take a backup before you upgrade from a build that has no raised hands. Its data opens as it is, but it won't start on that data again unless you let it drop the hands and the list of leaders, as its log explains.

For a hosting service, run `stet release --verify --target x86_64-linux-gnu` and then `stet deploy docker`, which adds a Dockerfile and out/backup. Ship everything in out/, and give it these settings. `stet doc DEPLOY BACKUPS` has the rest.
- HOST=0.0.0.0 serves other machines, and PORT is 8080 by default. HOSTS lists the names that people call it by, separated by commas, such as circle.example.com or a router's nas.lan or nas.fritz.box. The server refuses any other, apart from an address or a local name such as localhost.
- STET_BEHIND_PROXY=https says that a proxy in front of it handles TLS. With no proxy, as on a local network, set it to `none`. Passwords and cookies then travel unencrypted.
- DATA is the folder that it saves in, which has to be on a disk that lasts. After the first start, set DATA_THERE=1, so that it won't start empty if that disk is missing. Back it up with `out/backup --from FOLDER --to NEW_FOLDER`, and never with cp.
- ADMIN_EMAIL and ADMIN_PASSWORD add an admin, who is the circle's first leader. Use an address that's yours, since its mail can reset the password. If no admin can sign in, a new address adds another.
- SMTP is the mail relay's HOST:PORT, and SMTP_LOGIN is user:password@HOST if it needs a login. MAIL_FROM is the sender's address, and SITE_URL is where a mail's links lead.
