// The ladder as the brief words it, in terms of the saved rows alone. Claims hold the code to this,
// so it uses no index and calls none of the code.
import ../share/hand_state { HandState }
import ./ladder { Rung }
import ./state { State }

pub spec fn is_on_ladder(db: State, puzzle_id: Str, hint_id: Str) -> Bool {
  db.hints.row(hint_id) is some(hint) and hint.puzzle_id == puzzle_id and not hint.is_withdrawn
}

// The store stops counting here, which is far more rows than a server can hold.
const most_counted = 1 << 50

// A hint, with how many of the saved judgments name it on each side.
pub spec fn tally(db: State, hint_id: Str) -> Rung {
  judgments = db.judgments.contents()
  Rung {
    id: hint_id,
    gave_more: min(judgments.filter((_, it) => it.gave_more == hint_id).size(), most_counted),
    gave_less: min(judgments.filter((_, it) => it.gave_less == hint_id).size(), most_counted),
  }
}

pub spec fn is_compared(db: State, hint_id: Str) -> Bool {
  tally(db, hint_id).gave_more + tally(db, hint_id).gave_less > 0
}

pub spec fn can_open(db: State, puzzle_id: Str, member_id: Str, hint_id: Str) -> Bool {
  is_on_ladder(db, puzzle_id, hint_id) and not db.openings.has((hint_id, member_id))
}

pub spec fn is_gentlest_unopened(db: State, puzzle_id: Str, member_id: Str, hint_id: Str) -> Bool {
  can_open(db, puzzle_id, member_id, hint_id) and every other_id: Text {
    if other_id != hint_id and can_open(db, puzzle_id, member_id, other_id) {
      ladder.belongs_before(tally(db, hint_id), tally(db, other_id))
    }
  }
}

// The member's button would open a hint, and that hint has been compared.
pub spec fn opens_compared(db: State, puzzle_id: Str, member_id: Str) -> Bool {
  any id: Text {
    is_gentlest_unopened(db, puzzle_id, member_id, id) and is_compared(db, id)
  }
}

pub spec fn is_in_state(db: State, puzzle_id: Str, member_id: Str, state: HandState) -> Bool {
  (state is :ready) == opens_compared(db, puzzle_id, member_id)
    and (state is :needs_hint) == every id: Text { not can_open(db, puzzle_id, member_id, id) }
}

pub spec fn hands_of(db: State, member_id: Str) -> Int {
  db.hands.contents().filter((key, _) => key.1 == member_id).size()
}

// The ids of a puzzle's hints, with the oldest first.
pub spec fn ids_of(db: State, puzzle_id: Str) -> [Text] {
  claim every id: Text { result.has(id) == (db.hints.row(id)?.puzzle_id == puzzle_id) }
  claim result.strictly_sorted((a, b) => a < b)

  db.hints.entries().filter(((_, hint)) => hint.puzzle_id == puzzle_id).map(((id, _)) => id)
}

// How many of a puzzle's hints someone wrote, including any that have been withdrawn since.
pub spec fn written_by(db: State, puzzle_id: Str, author_id: Str) -> Int {
  db.hints.contents()
    .filter((_, it) => it.puzzle_id == puzzle_id and it.author_id == author_id)
    .size()
}

// How many of a puzzle's hints a member has opened, including any that have been withdrawn since.
pub spec fn opened_count(db: State, puzzle_id: Str, member_id: Str) -> Int {
  ids_of(db, puzzle_id).count(id => db.openings.has((id, member_id)))
}

// Opening a hint adds one to the member's count for its puzzle.
pub proof fn opening_counts_once(
  before: State,
  after: State,
  puzzle_id: Str,
  member_id: Str,
  hint_id: Str,
) {
  require can_open(before, puzzle_id, member_id, hint_id) and identical(after.hints, before.hints)
  require after.openings.has((hint_id, member_id))
  require after.openings.differs_only_at(before.openings, (hint_id, member_id))

  claim opened_count(after, puzzle_id, member_id) == opened_count(before, puzzle_id, member_id) + 1

  ids = ids_of(before, puzzle_id)
  prove identical(ids_of(after, puzzle_id), ids)
  if ids.find(hint_id) is some(at) {
    count_differs_at(
      ids,
      at,
      id => after.openings.has((id, member_id)),
      id => before.openings.has((id, member_id)),
    )
  }
}

// The hints that are on a puzzle's ladder, with the oldest first.
pub spec fn rungs_of(db: State, puzzle_id: Str) -> [Rung] {
  ids_of(db, puzzle_id).filter(id => is_on_ladder(db, puzzle_id, id)).map(id => tally(db, id))
}
