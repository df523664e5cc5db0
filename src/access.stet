// Who may see and do what. Queries and mutations get their rows from these functions, and don't
// test the user themselves.
import calls
import server/backend { Staff, Tx, User }
import server/private_rows { Private }
import ./access_spec { is_leader_or_solver, is_solver, is_stuck, may_read }
import ./keys { HandKey, MessageKey, SolutionKey, ThreadKey }
import ./roles
import ./rows {
  AnswerKey, Comment, Hand, Hint, HintText, MessageText, Note, Puzzle, Solution, Thread, Work,
}
import ./state { State }

// Only proofs can call this, so it's no way to look inside what's private.
pub spec fn holds<T: Copy + Owned + Equal>(saved: Private<T>?, value: T) -> Bool {
  saved is some(private) and private == Private(private.owner, value)
}

// ## Puzzles

// Every member may see every puzzle.
pub fn puzzle(db: State, id: Str) -> Puzzle { db.puzzles.get(id) else fail no_puzzle() }

pub fn no_puzzle() -> calls.CallError {
  calls.not_found("There's no such puzzle. It may have been deleted.")
}

// Only the server can make a Staff, and it does that only for a leader.
pub fn answer_key(_leader: Staff, saved: Puzzle) -> AnswerKey {
  saved.answer_key.read(private_rows.read_as(saved.answer_key.owner)) else never
}

// ## Solutions

pub fn check_still_solving(db: State, tx: Tx, puzzle_id: Str) {
  claim succeeds == is_stuck(db, tx, puzzle_id)

  _ = puzzle(db, puzzle_id)
  if roles.is_leader(tx.role) { fail leaders_have_solved() }
  if db.solvers.has((puzzle_id, tx.user_id)) {
    fail calls.invalid("You've already solved this puzzle.")
  }
}

fn leaders_have_solved() -> calls.CallError {
  calls.forbidden("Leaders count as having solved every puzzle.")
}

pub fn own_solution(db: State, user: User, puzzle_id: Str, attempt: Int) -> Solution {
  db.solutions.get((puzzle_id, user.id, attempt)) else fail no_solution()
}

pub fn solution_to_mark(db: State, _leader: Staff, tx: Tx, key: SolutionKey) -> Solution {
  (_, member_id, _) = key
  if member_id == tx.user_id {
    fail calls.forbidden("Another leader has to mark your own solution.")
  }

  db.solutions.get(key) else fail no_solution()
}

// What's private in a solution. The comment is empty until it's marked.
pub data SolutionText { work: Work, comment: Comment }

pub fn solution_text(db: State, user: User, key: SolutionKey) -> SolutionText {
  claim succeeds
    == (db.solutions.has(key) and (user.id == key.1 or user.role >= roles.Role.leader.rank()))
  claim if succeeds { holds(db.solutions.row(key)?.work, result.work) }
  claim if succeeds and db.solutions.row(key)?.mark is some(given) {
    holds(given.comment, result.comment)
  }

  (_, member_id, _) = key
  if member_id != user.id and not roles.is_leader(user.role) { fail no_solution() }
  db.solutions.read(key, saved => SolutionText {
    work: saved.work.read(private_rows.read_as(saved.work.owner)) else never,
    comment: match saved.mark {
      some(given) => given.comment.read(private_rows.read_as(given.comment.owner)) else never
      none => ""
    },
  }) else fail no_solution()
}

fn no_solution() -> calls.CallError { calls.not_found("There's no such solution.") }

// ## Hints

pub fn has_solved(db: State, user_id: Str, role: Int, puzzle_id: Str) -> Bool {
  roles.is_leader(role) or db.solvers.has((puzzle_id, user_id))
}

pub fn check_solver(db: State, tx: Tx, puzzle_id: Str) {
  claim succeeds == is_solver(db, tx, puzzle_id)

  _ = puzzle(db, puzzle_id)
  if not has_solved(db, tx.user_id, tx.role, puzzle_id) {
    fail calls.forbidden("You can write and compare hints once you've solved the puzzle.")
  }
}

// Anyone may have the row, since its words can only be read with `hint_text`.
pub fn hint(db: State, id: Str) -> Hint {
  db.hints.get(id) else fail calls.not_found("There's no such hint.")
}

pub fn hint_text(db: State, user: User, id: Str) -> HintText {
  claim succeeds == (db.hints.row(id) is some(asked) and may_read(db, user, id, asked))
  claim if succeeds { holds(db.hints.row(id)?.text, result) }

  saved = hint(db, id)
  if not may_read_hint(db, user, id, saved) {
    fail calls.forbidden("You haven't opened that hint.")
  }

  saved.text.read(private_rows.read_as(saved.text.owner)) else never
}

pub fn may_read_hint(db: State, user: User, id: Str, saved: Hint) -> Bool {
  has_solved(db, user.id, user.role, saved.puzzle_id)
    or db.openings.has((id, user.id))
    or saved.author_id == user.id
}

// Returns why this user may not reword the hint, or none if they may.
pub fn reword_refusal(db: State, user_id: Str, id: Str, saved: Hint) -> Str? {
  if saved.author_id != user_id { return "Only its author can reword a hint." }
  if saved.is_withdrawn { return "This hint has been withdrawn." }
  if db.rung(id).comparisons() > 0 or db.openings.count_under(id) > 0 {
    return "This hint has been opened or compared, so it can't be reworded. You can withdraw it and write another."
  }

  none
}

pub fn may_withdraw(user_id: Str, role: Int, saved: Hint) -> Bool {
  saved.author_id == user_id or roles.is_leader(role)
}

// ## Raised hands

// A call that was already under way when its member was made a leader still has their old role.
pub fn check_may_raise(db: State, tx: Tx, puzzle_id: Str) {
  check_still_solving(db, tx, puzzle_id)
  if db.leaders.has(tx.user_id) { fail leaders_have_solved() }
}

pub fn own_hands(db: State, user: User) -> List<(HandKey, Hand)> {
  db.hands.all_with_key(it => it.member, user.id).to_list()
}

// The oldest comes first. Anyone who hasn't solved the puzzle gets none, not even their own.
pub fn hands_on(db: State, user: User, puzzle_id: Str) -> List<(HandKey, Hand)> {
  spec may_see = is_leader_or_solver(db, user.id, user.role, puzzle_id)
  claim result.size == if may_see { db.hands.count_in(:under(puzzle_id)) } else { 0 }
  claim every (key, hand) in result { may_see and key.0 == puzzle_id and db.hands.row(key) == hand }

  claim every member_id: Text {
    if may_see and db.hands.has((puzzle_id, member_id)) {
      result.any(((key, _)) => key.1 == member_id)
    }
  }

  claim every i in 1..result.size { result[i - 1].1.raised_at <= result[i].1.raised_at }

  if not has_solved(db, user.id, user.role, puzzle_id) { return [] }
  raised = db.hands.all().under(puzzle_id).to_list()
  prove every member_id: Text {
    if db.hands.row((puzzle_id, member_id)) is some(hand) {
      raised.has(((puzzle_id, member_id), hand))
    }
  }

  raised.sorted_by(((_, hand)) => (hand.raised_at, hand.turn))
}

pub fn may_see_whose(user: User) -> Bool { roles.is_leader(user.role) }

pub fn own_hand(db: State, tx: Tx, puzzle_id: Str) -> Hand {
  db.hands.get((puzzle_id, tx.user_id)) else fail no_hand()
}

// Anyone else is refused before the hand is looked for, so they can't tell whether it's up.
pub fn hand_to_lower(db: State, tx: Tx, key: HandKey) -> Hand {
  if key.1 != tx.user_id and not roles.is_leader(tx.role) {
    fail calls.forbidden("Only its member or a leader can lower a hand.")
  }

  db.hands.get(key) else fail no_hand()
}

pub fn hand_note(db: State, user: User, key: HandKey) -> Note {
  claim succeeds
    == (db.hands.has(key)
      and (user.id == key.1 or is_leader_or_solver(db, user.id, user.role, key.0)))
  claim if succeeds { holds(db.hands.row(key)?.note, result) }

  (puzzle_id, member_id) = key
  if member_id != user.id and not has_solved(db, user.id, user.role, puzzle_id) { fail no_hand() }
  hand = db.hands.get(key) else fail no_hand()
  hand.note.read(private_rows.read_as(hand.note.owner)) else never
}

fn no_hand() -> calls.CallError { calls.not_found("That hand isn't up any more.") }

// ## Questions

pub fn threads(db: State, user: User) -> List<(ThreadKey, Thread)> {
  db.threads.all_with_key(it => it.participant, user.id).to_list()
}

// An asker gets a new thread if they haven't asked yet. Until they do, the author is refused like
// anyone else, and so can't find out who has opened their hint.
pub fn thread(db: State, user_id: Str, key: ThreadKey) -> Thread {
  (hint_id, asker_id) = key
  author_id = hint(db, hint_id).author_id
  if user_id != asker_id {
    if user_id != author_id or not db.openings.has(key) { fail no_conversation() }
    return db.threads.get(key) else fail no_conversation()
  }

  if user_id == author_id { fail calls.forbidden("That's your own hint.") }
  if not db.openings.has(key) {
    fail calls.forbidden("You can ask about a hint once you've opened it.")
  }

  db.threads.get(key) else Thread { author_id }
}

pub fn message_text(db: State, user: User, key: MessageKey) -> MessageText {
  claim succeeds
    == (db.messages.has(key) and (user.id == key.1 or db.hints.row(key.0)?.author_id == user.id))
  claim if succeeds { holds(db.messages.row(key)?.text, result) }

  (hint_id, asker_id, _) = key
  if user.id != asker_id and db.hints.get(hint_id)?.author_id != user.id { fail no_conversation() }
  message = db.messages.get(key) else fail no_conversation()
  message.text.read(private_rows.read_as(message.text.owner)) else never
}

fn no_conversation() -> calls.CallError { calls.not_found("There's no such conversation.") }
