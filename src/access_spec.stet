// Who counts as a solver and who may read a hint, in terms of the saved rows alone. Claims hold
// access.stet to this, so neither may call the other, or one slip would change both.
import server/backend { Tx, User }
import ./roles { Role }
import ./rows { Hint }
import ./state { State }

// A leader counts as having solved every puzzle.
pub spec fn is_leader_or_solver(db: State, user_id: Str, role: Int, puzzle_id: Str) -> Bool {
  role >= Role.leader.rank() or db.solvers.has((puzzle_id, user_id))
}

pub spec fn is_solver(db: State, tx: Tx, puzzle_id: Str) -> Bool {
  db.puzzles.has(puzzle_id) and is_leader_or_solver(db, tx.user_id, tx.role, puzzle_id)
}

pub spec fn is_stuck(db: State, tx: Tx, puzzle_id: Str) -> Bool {
  db.puzzles.has(puzzle_id) and not is_leader_or_solver(db, tx.user_id, tx.role, puzzle_id)
}

pub spec fn may_read(db: State, user: User, hint_id: Str, hint: Hint) -> Bool {
  is_leader_or_solver(db, user.id, user.role, hint.puzzle_id)
    or db.openings.has((hint_id, user.id))
    or hint.author_id == user.id
}
