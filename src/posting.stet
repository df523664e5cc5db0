// A leader posts a puzzle, and can correct it or delete it later.
import calls { Edit, Seen }
import server/backend { Staff, Tx }
import server/private_rows { Private }
import ./access
import ./rows { AnswerKey, Heat, Puzzle, Statement, Title }
import ./state { State }

// The parts of a puzzle that a leader writes.
pub data Wording {
  title: Title,
  statement: Statement,
  heat: Heat = :medium,
  answer_key: AnswerKey = "",
}

fn Wording.new(leader: Staff, puzzle: Puzzle) -> Wording {
  Puzzle { title, statement, heat, .. } = puzzle
  Wording { title, statement, heat, answer_key: access.answer_key(leader, puzzle) }
}

export query wording(leader: Staff, db: State, id: Text) -> Wording {
  Wording(leader, access.puzzle(db, id))
}

// Returns the new puzzle's id.
export mutation post(leader: Staff, edit db: State, edit tx: Tx, typed: Wording) -> Text {
  id = tx.new_id()
  db.last_puzzle_number += 1
  db.puzzles.insert(id, Puzzle {
    number: db.last_puzzle_number,
    title: typed.title,
    statement: typed.statement,
    heat: typed.heat,
    answer_key: Private(leader.id, typed.answer_key),
    posted_by: leader.id,
    posted_at: tx.now,
  })

  id
}

export mutation update(leader: Staff, edit db: State, id: Text, change: Edit<Wording>) -> Wording {
  saved = access.puzzle(db, id)
  typed = change.over(Wording(leader, saved))
  db.puzzles.put(id, Puzzle {
    ..saved,
    title: typed.title,
    statement: typed.statement,
    heat: typed.heat,
    answer_key: Private(saved.posted_by, typed.answer_key),
  })

  typed
}

// Deleting a puzzle must never take anyone's work with it. Raised hands do go.
export mutation delete(leader: Staff, edit db: State, id: Text, seen: Seen<Wording>) {
  seen.check_unchanged(Wording(leader, access.puzzle(db, id)))
  if db.solutions.count_under(id) > 0 or db.hints.count_by(it => it.puzzle, id) > 0 {
    fail calls.invalid("This puzzle already has solutions or hints, so it can't be deleted.")
  }

  _ = db.hands.remove_range(:under(id))
  db.puzzles.remove(id)
}
