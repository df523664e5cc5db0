// The puzzles, as a member sees them.
import text_search
import unicode
import server/backend { User }
import ./access
import ./account
import ./hint_search { Match }
import ./rows { Heat, Puzzle, Standing }
import ./state { State }

pub data ShownPuzzle {
  key id: Text,
  number: Int,
  title: Text,
  statement: Text,
  heat: Heat,
  poster: Text,
  posted_at: Moment,
  hint_count: Int,
  standing: Standing,
  solvers: List<Text>,           // their names
  matching_hint: Match? = none,  // only in the results of a search
}

pub type Show = everything | unsolved | solved

// One page of the puzzles that match, with the newest first. The counts are of every puzzle.
pub data Listing {
  puzzles: List<ShownPuzzle>,
  page: Int,
  last_page: Int,
  solved_count: Int,
  total: Int,
}

const page_size = 24

export query list(user: User, db: State, search: Text, show: Show, page: Int) -> Listing {
  all = db.puzzles.all().reversed().to_list()
  folded = text_search.fold(search)  // just once, since a caller chooses how long it is
  sought = unicode.trim(folded)
  matching = all.filter(((id, puzzle)) => {
    (show is :everything or (show is :solved) == db.solvers.has((id, user.id)))
      and (text_search.fold(puzzle.title).contains(sought)
        or text_search.fold(puzzle.statement).contains(sought)
        or hint_search.finds(db, user, id, sought))
  })

  last_page = max(1, matching.size.ceil_div(page_size))
  shown_page = page.clamp(1, last_page)
  on_page = matching[(shown_page - 1) * page_size..min(shown_page * page_size, matching.size)]
  Listing {
    puzzles: on_page.map(((id, puzzle)) => ShownPuzzle {
      ..shown(db, user, id, puzzle),
      matching_hint: hint_search.gentlest(db, user, id, sought),
    }),
    page: shown_page,
    last_page,
    solved_count: all.count(((id, _)) => db.solvers.has((id, user.id))),
    total: all.size,
  }
}

export query one(user: User, db: State, id: Text) -> ShownPuzzle {
  shown(db, user, id, access.puzzle(db, id))
}

fn shown(db: State, user: User, id: Str, puzzle: Puzzle) -> ShownPuzzle {
  ShownPuzzle {
    id,
    number: puzzle.number,
    title: puzzle.title,
    statement: puzzle.statement,
    heat: puzzle.heat,
    poster: account.name_of(db, puzzle.posted_by),
    posted_at: puzzle.posted_at,
    hint_count: db.rungs(id).size,
    standing: db.standing(id, user.id),
    solvers: db.solvers.all().under(id).keys().map(((_, solver)) => account.name_of(db, solver)),
  }
}
