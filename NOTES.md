# Notes

## Open questions
There are none.

## Rules that always hold
### Who sees what
- A visitor who hasn't signed in sees nothing of the circle. Every member sees every puzzle, who has solved it, and how many hints it has.
- Only leaders see a puzzle's answer key.
- Only you and the leaders see your solutions, and the comments on them.
- Until you've solved a puzzle, the only hints of it that you can read are those that you've opened, or wrote yourself while you were a leader.
- Only you and a hint's author can read what you say to each other about it. Leaders can't.
- Only you, the puzzle's solvers and the leaders can tell that a hand of yours is up, or read its note. Solvers who aren't leaders are never told whose it is.
- Whoever is now a leader or an admin has the "Leader" badge, even if they're disabled, and nobody else does, whatever name they type. It's at the head of a conversation, in the list of conversations, and beside a hint's author, on the ladder and on an opened hint. In those places a screen reader says "Member" before anyone else's name.

### Puzzles and solutions
- Only a leader posts, edits or deletes a puzzle. A puzzle that has a solution or a hint is never deleted, and a deleted puzzle's number is never used again.
- Nobody sends or changes a solution in your name, and you have at most one waiting for each puzzle.
- Only a leader marks a solution, and never their own. A marked solution and its mark never change.
- You've solved a puzzle as soon as a leader has marked your solution correct, and not before. It then stays solved, and you send no more solutions and open no more hints for it. Leaders count as having solved every puzzle.

### Hints and the ladder
- Only someone who has solved a puzzle writes or compares its hints, and only in their own name.
- You have one say on each pair of hints. Judging a pair again replaces what you said.
- Hints are ordered by the share of their comparisons in which they gave away more, the smallest first, however few those comparisons are. Hints that nobody has compared come last. In a tie, the older comes first.
- The button opens the gentlest hint that you haven't opened, and only that one.
- A stuck member can always reach the button, and read its warning whole. However many hints there are, those and the picture of the ladder stay inside their box, in any window from 360 pixels wide, and the picture shows where the opened hints and the next one stand.
- Only its author rewords a hint, and only while nobody has opened or compared it.
- A hint that you've opened stays yours, in the same words, however the ladder changes. If it's withdrawn, you're told so, and can still ask about it.
- Only its author or a leader withdraws a hint, and that's final. Its author's own judgments of it go, and everyone else's still count for the other hint, as the question that confirms it says. So a hint that only its author judged leaves no trace in any other's counts. One that an earlier build withdrew may still have its author's judgments.

### Raised hands
- Only a stuck member raises a hand, only their own, and only when they have no hint left to open or their next is uncompared.
- Only its member rewords a hand's note, and the hand keeps its time.
- A hand's state follows the ladder as it is now. It's "Ready" just when its member's button would open a compared hint, "Needs comparing" if the next is uncompared, and "Needs a hint" if none is left. In the last two it's waiting.
- A hand goes down for good, with its note, when its member or a leader lowers it, when its member opens one of that puzzle's hints, solves it, becomes a leader or is disabled, and when the puzzle is deleted. It doesn't stop a deletion.
- Raising, rewording or lowering a hand changes no ladder, and opens or reveals no hint.
- Help out lists only puzzles that you've solved, each at most once. First come those with a waiting hand, by their oldest waiting hand, with a tie to the lower number. Then come the others that have a needy pair for you, newest first. That's two hints on the ladder that you haven't judged together, where at least one has fewer than five comparisons.

### Searching
- A search finds just the puzzles whose title, statement or one of whose searched hints contains it, each once and the newest first. "All", "To solve", "Solved" and the pages work on what's found.
- The searched hints are those that you may read and that haven't been withdrawn, even if you opened them. The words of any other make no difference to what's found, quoted or counted, or a stuck member could spell a hint out by guessing.
- Case, accents and spaces at either end of a search don't matter, so one with nothing but spaces and loose accents is empty. Formulas, and spaces and line breaks inside a search, have to match as they were typed.
- When its hints match, a card quotes the gentlest of them, whole, typeset and in its present words, and says how many more match, if any do. It does so even if the title or statement matches too, and its count of hints is still of the whole ladder. An empty search quotes no hint.

### Conversations and limits
- You can only ask about a hint that you've opened. You speak first, and only its author can answer.
- Both people in a conversation can read every message of it, whole and in the words that were sent. No message is ever edited or deleted, and no hint is ever deleted.
- Any conversation within the limits is ready to read and answer in a few seconds, and typing doesn't lag, however it's opened.
- Nobody gets past a limit that README.md gives, not even a leader, and nobody who is within the limits is refused because of them. Saved data that's already over a limit still opens.
- A refused message, hint or hand saves nothing and doesn't count. Its writer is told why, and keeps what they typed.

### Formulas
- A formula is either typeset with the meaning that its writer gave it, or shown exactly as typed. README.md lists what's typeset.
- Two formulas that are drawn with different meanings are never read out alike, and the words that tell them apart never show on the screen.
- A typeset formula never breaks inside a number, or between a base and its script. A long sum wraps at its signs. A piece that's wider than a whole line is scrolled sideways in its place, and doesn't widen the page.
- A formula reads from left to right, with no outside word within it, whatever language surrounds it. So does one that's shown as typed.
- No word outside a formula is lost or run together with another.
- `\$` is a plain dollar sign, in words or in a formula. It never opens or closes one.

## Other rules that you'd notice
### Everywhere
- The screens are in English. Members write in any language.
- News of a mark, a message or a hand shows in the app. No mail is sent about any of them.

### Solutions
- You can revise a solution until it's marked, and open hints while it's waiting. After "Not yet" you can send another, as often as you like.
- A leader is asked to confirm a correct mark. A mark is refused if the solution was revised while they were reading it.
- "Lately marked" has the last ten marks, with the latest first.
- Editing a puzzle doesn't change its marks or hints.

### Hints
- Solvers may judge their own hints, or a puzzle with two solvers might never get a ladder.
- The screen for comparing offers the least compared hints first, and shows no authors or shares. A skipped pair counts for neither hint, and comes back on your next visit.
- A judgment is refused if a hint was reworded or withdrawn meanwhile. You can take one back, even once one of its hints has been withdrawn.
- A press opens nothing if you've opened a hint on another screen that this one isn't showing yet, or if the next hint is uncompared and this screen hasn't warned of that yet.
- Leaders see how many hints each member has opened. Solvers see how many members have opened each hint, and aren't told who.

### Hands
- Beside the ladder, solvers see the puzzle's hands, oldest first, each with its note, state, time and how many hints its member has opened, withdrawn ones included. If the uncompared hint is the ladder's only one, they're told that it needs a second. They answer only by writing and comparing hints.
- A hand's age goes by the server's clock. Two that are raised on one puzzle at the same instant stay in the order that they arrived.
- The form for a hand's note warns that solvers will read it, since they may guess whose it is. If a hand can no longer be raised while a note is being typed, the form stays until it's discarded.
- Lowering a hand has to be confirmed, and is refused if the hand was reworded or raised anew meanwhile. Its member isn't told that a leader lowered it.
- The list of puzzles begins with your own hands, and the navigation counts your Ready ones. The count beside Help out is of the waiting hands on puzzles that you've solved, so it leaves out your own.
- An entry in Help out offers writing if a waiting hand needs a hint or a second one, and comparing if it has a needy pair.

### Conversations
- A hint's author is told to answer gently until the asker has had a solution marked correct, even if the asker has become a leader.
- A message to someone whose account is disabled is refused, but their hints and judgments stay.
- A long conversation opens with its latest messages, and marks the earlier ones as read too. "Show earlier messages" adds more.
- If going back would draw too much at once, the latest messages make way, and "Show later messages" brings them back. One that arrives meanwhile stays unread, and sending one returns to the end.
- If the server's clock has been set back, a message that's dated less than 24 hours ahead counts toward its sender's 200. One that's dated further ahead doesn't yet, so a clock that was far too fast silences nobody.
- The list of conversations gives a message one line, so a line break there reads as a space, even in a formula that's shown as typed.

### Formulas
- As in TeX, a backslash takes the next character with it, so the dollar sign in `\\$` does open or close a formula.
- A named function has a thin space between it and a neighboring letter or digit, and none before its own bracket or script. "mod" keeps its spaces even in a script.
- A formula's line breaks before a sign, and not after it. It may also break after a list's comma, at a drawn space, between two brackets, and between the words of a `\text`, but never inside a script, a fraction, a binomial or a root. A comma that may be a number's, as in `3,14` or `1,000,000`, isn't a list's.
- Inside a formula, a Hebrew or Arabic word or a `\text` of such words still reads from the right, in its own place. An unseen character that sets a direction counts as a space there.
- A formula that's shown as typed keeps the backslash of any `\$` in it, and stays in its line even between double dollar signs.
