// Who may see and do what. Queries and mutations get their rows from these functions, and don't
// test the user themselves.
import calls
import server/backend { Staff }
import server/private_rows
import ./rows { AnswerKey, Puzzle }
import ./state { State }

// ## Puzzles

// Every member may see every puzzle.
pub fn puzzle(db: State, id: Str) -> Puzzle {
  db.puzzles.get(id) else fail calls.not_found("There's no such puzzle. It may have been deleted.")
}

// Only the server can make a Staff, and it does that only for a leader.
pub fn answer_key(_leader: Staff, saved: Puzzle) -> AnswerKey {
  saved.answer_key.read(private_rows.read_as(saved.answer_key.owner)) else never
}
