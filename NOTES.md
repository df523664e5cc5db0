# Notes

## Open questions
The brief leaves these open. Each line says what the app does for now.
- **Has a leader solved the puzzles?** Leaders count as having solved every puzzle, since they set and mark them. So they see every hint, and may write and compare hints, which gives a new puzzle a ladder before anyone has solved it. They send no solutions and open no hints.
- **Can a correct mark be taken back?** No, since the member can read the whole ladder from that moment. The leader is asked to confirm it.
- **May solvers judge their own hints?** Yes. Otherwise a puzzle with two solvers might never get a ladder.
- **Should a hint with one comparison rank beside one with twenty?** It does, since the brief goes by the share alone. So one judgment can put a new hint first. Solvers are offered the least compared hints first, to settle that quickly.
- **What if a hint is wrong?** Its author or a leader can withdraw it. The comparisons that it was in still count for the other hint.

## Rules that always hold
### Who sees what
- A visitor who hasn't signed in sees nothing of the circle.
- Every member sees every puzzle, who has solved it, and how many hints it has.
- Only leaders see a puzzle's answer and marking notes.
- Only you and the leaders see your solutions, and the comments on them.
- Until you've solved a puzzle, the only hints of it that you can read are those that you've opened, or wrote yourself while you were a leader.
- Only you and a hint's author can read what you say to each other about it. Leaders can't.

### Puzzles and solutions
- Only a leader posts, edits or deletes a puzzle.
- Nobody sends or changes a solution in your name.
- Only a leader marks a solution, and never their own. A marked solution and its mark never change.
- You've solved a puzzle only once a leader has marked your solution correct, and then it stays solved.

### Hints and the ladder
- Only someone who has solved a puzzle writes or compares its hints, and only in their own name.
- You have one say on each pair of hints. Judging a pair again replaces what you said.
- Hints are ordered by the share of their comparisons in which they gave away more, the smallest first. Hints that nobody has compared come last. In a tie, the older comes first.
- The button opens the gentlest hint that you haven't opened, and only that one.
- A hint that you've opened stays yours, in the same words, however the ladder changes and even if it's withdrawn.
- You can only ask about a hint that you've opened, and only its author can answer.

## Other rules that you'd notice
