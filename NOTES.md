# Notes

## Open questions
There are none.

## Rules that always hold
### Who sees what
- A visitor who hasn't signed in sees nothing of the circle.
- Every member sees every puzzle, who has solved it, and how many hints it has.
- Only leaders see a puzzle's answer key.
- Only you and the leaders see your solutions, and the comments on them.
- Until you've solved a puzzle, the only hints of it that you can read are those that you've opened, or wrote yourself while you were a leader.
- Only you and a hint's author can read what you say to each other about it. Leaders can't.
- Only you, the puzzle's solvers and the leaders can tell that a hand of yours is up, or read its note. Solvers who aren't leaders are never told whose it is.

### Puzzles and solutions
- Only a leader posts, edits or deletes a puzzle. A puzzle that has a solution or a hint is never deleted.
- Nobody sends or changes a solution in your name.
- Only a leader marks a solution, and never their own. A marked solution and its mark never change.
- You have at most one solution waiting for each puzzle.
- You've solved a puzzle as soon as a leader has marked your solution correct, and not before. It then stays solved, and you send no more solutions and open no more hints for it.

### Hints and the ladder
- Only someone who has solved a puzzle writes or compares its hints, and only in their own name.
- You have one say on each pair of hints. Judging a pair again replaces what you said.
- Hints are ordered by the share of their comparisons in which they gave away more, the smallest first. Hints that nobody has compared come last. In a tie, the older comes first.
- The button opens the gentlest hint that you haven't opened, and only that one.
- A stuck member can always reach the button, and read its warning whole. However many hints there are, those and the picture of the ladder stay inside their box, in any window from 360 pixels wide, and the picture shows where the opened hints and the next one stand.
- Only its author rewords a hint, and only while nobody has opened or compared it.
- Withdrawing a hint is final.
- When a hint is withdrawn, its author's own judgments of it go, as if they'd been taken back, and no others do. So a withdrawn hint that only its author judged leaves no trace in any other hint's counts.
- A hint that you've opened stays yours, in the same words, however the ladder changes and even if it's withdrawn.
- You can only ask about a hint that you've opened, and only its author can answer.

### Raised hands
- Only a stuck member raises a hand, only their own, and only when they have no hint left to open or their next is uncompared.
- A member has at most one hand up on a puzzle, and three in all, Ready ones included. A refusal says why, and keeps the typing.
- Only its member rewords a hand's note, and the hand keeps its time.
- A hand's state follows the ladder as it is now. It's "Ready" just when its member's button would open a compared hint, "Needs comparing" if the next is uncompared, and "Needs a hint" if none is left. In the last two it's waiting.
- A hand goes down for good, with its note, when its member or a leader lowers it, when its member opens one of that puzzle's hints, solves it, becomes a leader or is disabled, and when the puzzle is deleted. It doesn't stop a deletion.
- Raising, rewording or lowering a hand changes no ladder, and opens or reveals no hint.

### Help out
- It lists only puzzles that you've solved, each at most once. First come those with a waiting hand, by their oldest waiting hand, with a tie to the lower number. Then come the others that have a needy pair for you, newest first.
- A needy pair is two hints on the ladder that you haven't judged together, where at least one has fewer than five comparisons.

### Searching
- A search finds a puzzle if its title, its statement or one of its searched hints contains it. Case and accents don't matter, spaces at either end of the search are ignored, and formulas are searched as they were typed. A match lies within one hint.
- The searched hints are those that you may read and that haven't been withdrawn. The words of any other make no difference to what's found, quoted or counted.
- Every puzzle that a search would find by its title or statement alone is found, and none is listed twice. The newest comes first, and "All", "To solve", "Solved" and the pages work on what's found.
- When hints match, the card quotes the gentlest of them, whole and typeset, and says how many more match, if any do. It does so even if the title or statement matches too. An empty search quotes no hint.
- A quoted hint belongs to that card's puzzle, is in its present words, and contains the search.

### Limits
- Nobody gets past a limit on messages or hints, not even a leader, and nobody who is within the limits is refused because of them. README.md gives them.
- A refused message or hint saves nothing and doesn't count. Its writer is told which limit they met, and keeps what they typed.
- Saved data that's already over a limit still opens, and no message or hint is ever deleted.

### Conversations
- Both people in a conversation can read every message of it, whole and in the words that were sent.
- Any conversation within the limits is ready to read and answer in a few seconds, and typing doesn't lag, however it's opened.

### Names
- Whoever is now a leader or an admin is marked "Leader", and nobody else is, whatever name they type. The mark is at the head of a conversation, in the list of conversations, and beside a hint's author, on the ladder and on an opened hint.

### Formulas
- A formula is either typeset with the meaning that its writer gave it, or shown exactly as typed. README.md lists what's typeset.
- Two formulas that are drawn with different meanings are never read out alike, and the words that tell them apart never show on the screen.
- A typeset formula never breaks inside a number, or between a base and its script. A long sum wraps at its signs. A piece that's wider than a whole line is scrolled sideways in its place, and doesn't widen the page.
- A formula reads from left to right, with no outside word within it, whatever language surrounds it. So does one that's shown as typed.
- No word outside a formula is lost or run together with another.
- `\$` is a plain dollar sign, in words or in a formula. It never opens or closes one.

## Other rules that you'd notice
### Decided by the owner
- Leaders count as having solved every puzzle, since they set and mark them. So they see every hint, and may write and compare hints, which gives a new puzzle a ladder before anyone has solved it. They send no solutions and open no hints.
- A correct mark can't be taken back, since the member can read the whole ladder from that moment. The leader is asked to confirm it.
- Solvers may judge their own hints. Otherwise a puzzle with two solvers might never get a ladder.
- A search skips the hints that the searcher may not read, since otherwise a stuck member could test guesses, and spell a hint out letter by letter.
- A hint with one comparison ranks beside one with twenty, by its share alone. So one judgment can put a new hint first. Solvers are offered the least compared hints first, to settle that quickly.
- Anyone who confirms an email address can join the circle, and leaders can disable them.
- The screens are in English. Members write in any language.
- If a hint is wrong, its author or a leader can withdraw it. Everyone's judgments of it but its author's still count for the other hint, and the question that confirms a withdrawal says so. A hint that was withdrawn before that rule keeps its author's judgments too.
- Two people may share a name, since classmates do.
- Limits are per account, so someone with many email addresses has them on each.
- A conversation is loaded whole. So one that was flooded before the limits may be too long to open on a small server.
- Beside the ladder, solvers see the puzzle's hands, oldest first, each with its note, state, time and how many hints its member has opened. If the uncompared hint is the ladder's only one, they're told that it needs a second. They answer only by writing and comparing hints.
- A solver may guess whose a hand is, as when it goes just as a name joins "Solved by". The form's warning is enough.
- The list of puzzles begins with your own hands, and the navigation counts your Ready ones.

### The rest
- You can revise a solution until it's marked. After "Not yet" you can send another, as often as you like.
- A mark is refused if the solution was revised while the leader was reading it, and a judgment is refused if a hint was reworded or withdrawn meanwhile.
- Editing a puzzle leaves its marks and hints as they are. A deleted puzzle's number isn't used again.
- You can still open hints while your solution is waiting.
- A stuck member sees where their opened hints now stand on the ladder, and is warned if the next hint hasn't been compared.
- A press opens nothing if you've opened a hint on another screen that this one isn't showing yet, or if the next hint is uncompared and this screen hasn't warned of that yet.
- Leaders see how many hints each member has opened. Solvers see how many members have opened each hint, and aren't told who.
- The screen for comparing shows no authors or shares. A skipped pair counts for neither hint, and comes back on your next visit. You can take a judgment back, even once one of its hints has been withdrawn.
- Whoever opened a withdrawn hint is told that it was withdrawn, and can still ask about it.
- A hint's author is told to answer gently until the asker has had a solution marked correct, even if the asker has become a leader.
- The asker speaks first in a conversation, and messages can't be edited or deleted. A message to someone whose account is disabled is refused, but their hints and judgments stay.
- A long conversation opens with its latest messages, and "Show earlier messages" adds more. Opening it marks the earlier ones as read too.
- If going back would draw too much at once, the latest messages make way, and "Show later messages" brings them back. One that arrives meanwhile stays unread, and sending one returns to the end.
- If the server's clock has been set back, a message that's dated less than 24 hours ahead counts toward its sender's 200. One that's dated further ahead doesn't yet, so a clock that was far too fast silences nobody.
- Where a leader has the mark, a screen reader says "Member" before anyone else's name, so that no name can sound like the mark.
- A leader whose account is disabled is still marked "Leader", until they're made a member.
- The count beside Help out is of the waiting hands on puzzles that you've solved, so it leaves out your own.
- An entry in Help out offers writing if a waiting hand needs a hint or a second one, and comparing if it has a needy pair.
- If a hand can no longer be raised while a note is being typed, the form stays until it's discarded.
- A hand's count of opened hints includes any that have since been withdrawn.
- A hand's age goes by the server's clock. Two that are raised on one puzzle at the same instant stay in the order that they arrived.
- Lowering a hand has to be confirmed, and is refused if the hand was reworded or raised anew meanwhile. Its member isn't told that a leader lowered it.
- A search that has nothing but spaces and loose accents counts as empty. Spaces and line breaks inside a search have to match as they were typed.
- A withdrawn hint isn't searched even for someone who opened it, and a card's count of hints is still of the whole ladder.
- News of a mark, a message or a hand shows in the app. No mail is sent about any of them.
- As in TeX, a backslash takes the next character with it, so the dollar sign in `\\$` does open or close a formula.
- A named function has a thin space between it and a neighboring letter or digit, and none before its own bracket or script. "mod" keeps its spaces even in a script.
- A formula's line breaks before a sign, and not after it. It may also break after a list's comma, at a drawn space, between two brackets, and between the words of a `\text`, but never inside a script, a fraction, a binomial or a root. A comma that may be a number's, as in `3,14` or `1,000,000`, isn't a list's.
- Inside a formula, a Hebrew or Arabic word or a `\text` of such words still reads from the right, in its own place. An unseen mark that sets a direction counts as a space there.
- A formula that's shown as typed keeps the backslash of any `\$` in it, and stays in its line even between double dollar signs.
- The list of conversations gives a message one line, so a line break there reads as a space, even in a formula that's shown as typed.
