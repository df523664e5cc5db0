// The ladder as the brief words it, in terms of the saved rows alone. Claims hold the code to this,
// so it uses no index and calls none of the code.
import ./ladder { Rung }
import ./state { State }

pub spec fn is_on_ladder(db: State, puzzle_id: Str, hint_id: Str) -> Bool {
  db.hints.row(hint_id) is some(hint) and hint.puzzle_id == puzzle_id and not hint.is_withdrawn
}

// The store stops counting here, which is far more rows than a server can hold.
const most_counted = 1 << 50

// A hint, with how many of the saved judgments name it on each side.
pub spec fn tally(db: State, hint_id: Str) -> Rung {
  judgments = db.judgments.contents()
  Rung {
    id: hint_id,
    gave_more: min(judgments.filter((_, it) => it.gave_more == hint_id).size(), most_counted),
    gave_less: min(judgments.filter((_, it) => it.gave_less == hint_id).size(), most_counted),
  }
}

pub spec fn can_open(db: State, puzzle_id: Str, member_id: Str, hint_id: Str) -> Bool {
  is_on_ladder(db, puzzle_id, hint_id) and not db.openings.has((hint_id, member_id))
}

pub spec fn is_gentlest_unopened(db: State, puzzle_id: Str, member_id: Str, hint_id: Str) -> Bool {
  can_open(db, puzzle_id, member_id, hint_id) and every other_id: Text {
    if other_id != hint_id and can_open(db, puzzle_id, member_id, other_id) {
      ladder.belongs_before(tally(db, hint_id), tally(db, other_id))
    }
  }
}
