// The puzzles, as a member sees them.
import server/backend { User }
import ./access
import ./account
import ./rows { Heat, Puzzle, Standing }
import ./state { State }

pub data ShownPuzzle {
  key id: Text,
  number: Int,
  title: Text,
  statement: Text,
  heat: Heat,
  poster: Text,
  posted_at: Moment,
  hint_count: Int,
  standing: Standing,
  solvers: List<Text>,  // their names
}

// The newest comes first.
export query list(user: User, db: State) -> List<ShownPuzzle> {
  db.puzzles.all().reversed().map(row => shown(db, user, row.key(), row.value()))
}

export query one(user: User, db: State, id: Text) -> ShownPuzzle {
  shown(db, user, id, access.puzzle(db, id))
}

fn shown(db: State, user: User, id: Str, puzzle: Puzzle) -> ShownPuzzle {
  ShownPuzzle {
    id,
    number: puzzle.number,
    title: puzzle.title,
    statement: puzzle.statement,
    heat: puzzle.heat,
    poster: account.name_of(db, puzzle.posted_by),
    posted_at: puzzle.posted_at,
    hint_count: db.rungs(id).size,
    standing: db.standing(id, user.id),
    solvers: db.solvers.all().under(id).keys().map(((_, solver)) => account.name_of(db, solver)),
  }
}
