// The puzzles, as a member sees them.
import text_search
import unicode
import server/backend { User }
import ./access
import ./account
import ./hint_search { Match }
import ./rows { Heat, Puzzle, Standing }
import ./saved_ladder
import ./state { State }

pub data ShownPuzzle {
  key id: Text,
  number: Int,
  title: Text,
  statement: Text,
  heat: Heat,
  poster: Text,
  posted_at: Moment,
  hint_count: Int,
  standing: Standing,
  solvers: List<Text>,    // their names
  matching_hint: Match?,  // only in the results of a search
}

pub type Show = everything | unsolved | solved

// One page of the puzzles that match, with the newest first. The counts are of every puzzle.
pub data Listing {
  puzzles: List<ShownPuzzle>,
  page: Int,
  last_page: Int,
  solved_count: Int,
  total: Int,
}

const page_size = 24

export query list(user: User, db: State, search: Text, show: Show, page: Int) -> Listing {
  // The pages hold just what's found, 24 to a page.
  spec words = unicode.trim(text_search.fold(search))
  spec found = all_found(db, user, words, show)
  claim succeeds and result.last_page == max(1, (found.size + 23) / 24)
  claim succeeds and result.page == min(max(page, 1), result.last_page)
  claim succeeds and result.puzzles.size == min(24, found.size - (result.page - 1) * 24)
  claim succeeds
    and every i, card in result.puzzles { card.id == found[(result.page - 1) * 24 + i].0 }
  claim succeeds and every card in result.puzzles {
    agrees_with_rows(db, user, card)
      and hint_search.is_right(db, user, card.id, words, card.matching_hint)
  }

  claim succeeds and result.total == db.puzzles.entries().size
  claim succeeds
    and result.solved_count
      == db.puzzles.entries().count(((id, _)) => db.solvers.has((id, user.id)))

  var all = db.puzzles.all().to_list()
  all.reverse()
  folded = text_search.fold(search)  // just once, since a caller chooses how long it is
  sought = unicode.trim(folded)
  matching = all.filter(((id, puzzle)) => is_listed(db, user, sought, show, id, puzzle))
  prove identical(all, db.puzzles.entries().reversed())
  prove identical(matching, found)

  last_page = max(1, matching.size.ceil_div(page_size))
  shown_page = page.clamp(1, last_page)
  on_page = matching[(shown_page - 1) * page_size..min(shown_page * page_size, matching.size)]
  var cards = List<ShownPuzzle>()
  for i, (id, puzzle) in on_page {
    invariant cards.size == i and every k in 0..i { cards[k].id == on_page[k].0 }
    invariant every card in cards {
      agrees_with_rows(db, user, card)
        and hint_search.is_right(db, user, card.id, sought, card.matching_hint)
    }

    cards.push(shown(db, user, id, puzzle, hint_search.gentlest(db, user, id, sought)))
  }

  Listing {
    puzzles: cards,
    page: shown_page,
    last_page,
    solved_count: all.count(((id, _)) => db.solvers.has((id, user.id))),
    total: all.size,
  }
}

fn is_listed(db: State, user: User, sought: Str, show: Show, id: Str, puzzle: Puzzle) -> Bool {
  claim succeeds and result == is_found(db, user, sought, show, id, puzzle)

  (show is :everything or (show is :solved) == db.solvers.has((id, user.id)))
    and (text_search.fold(puzzle.title).contains(sought)
      or text_search.fold(puzzle.statement).contains(sought)
      or hint_search.finds(db, user, id, sought))
}

// No puzzle comes twice, and the greatest id comes first.
pub spec fn all_found(db: State, user: User, words: Str, show: Show) -> [(Text, Puzzle)] {
  claim result.strictly_sorted((a, b) => a.0 > b.0)

  db.puzzles.entries()
    .reversed()
    .filter(((id, puzzle)) => is_found(db, user, words, show, id, puzzle))
}

pub spec fn is_found(
  db: State,
  user: User,
  words: Str,
  show: Show,
  id: Str,
  puzzle: Puzzle,
) -> Bool {
  opaque

  is_solved = db.solvers.has((id, user.id))
  (show is not :solved or is_solved)
    and (show is not :unsolved or not is_solved)
    and (text_search.fold(puzzle.title).contains(words)
      or text_search.fold(puzzle.statement).contains(words)
      or hint_search.hit_count(db, user, id, words) > 0)
}

// This leaves a card no freedom but its quote, which privacy.stet relies on.
spec fn agrees_with_rows(db: State, user: User, card: ShownPuzzle) -> Bool {
  saved = db.puzzles.row(card.id) else return false
  (card.number, card.title, card.statement, card.heat, card.posted_at)
      == (saved.number, saved.title, saved.statement, saved.heat, saved.posted_at)
    and card.poster == (db.names.row(saved.posted_by) else "")
    and card.hint_count == saved_ladder.rungs_of(db, card.id).size
    and card.standing == db.standing(card.id, user.id)
    and identical(card.solvers, solver_names(db, card.id))
}

// Trimming a search loses no puzzle that it found as it was typed.
pub proof fn trimming_loses_nothing(text: Str, folded: Str) {
  claim if text.contains(folded) { text.contains(unicode.trim(folded)) }
}

export query one(user: User, db: State, id: Text) -> ShownPuzzle {
  shown(db, user, id, access.puzzle(db, id), none)
}

fn shown(db: State, user: User, id: Str, puzzle: Puzzle, matching_hint: Match?) -> ShownPuzzle {
  ShownPuzzle {
    id,
    number: puzzle.number,
    title: puzzle.title,
    statement: puzzle.statement,
    heat: puzzle.heat,
    poster: account.name_of(db, puzzle.posted_by),
    posted_at: puzzle.posted_at,
    hint_count: db.rungs(id).size,
    standing: db.standing(id, user.id),
    solvers: solver_names(db, id),
    matching_hint,
  }
}

fn solver_names(db: State, puzzle_id: Str) -> List<Text> {
  db.solvers.all().under(puzzle_id).keys().map(((_, solver)) => account.name_of(db, solver))
}
