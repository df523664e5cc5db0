// Looks for a search in a puzzle's hints. `sought` is the search, folded and trimmed.
import text_search
import server/backend { User }
import ./access
import ./ladder
import ./rows { HintText }
import ./state { State }

// The words of the gentlest hint that matches, and how many more do.
pub data Match { text: HintText, more: Int }

// This counts no judgments, since it's asked of every puzzle and not just those on the page.
pub fn finds(db: State, user: User, puzzle_id: Str, sought: Str) -> Bool {
  db.hint_ids(puzzle_id).any(id => matches(db, user, id, sought))
}

pub fn gentlest(db: State, user: User, puzzle_id: Str, sought: Str) -> Match? {
  if sought.is_empty() { return none }
  found = ladder.in_order(db.rungs(puzzle_id).filter(rung => matches(db, user, rung.id, sought)))
  first = try found.first()
  Match { text: access.hint_text(db, user, first.id), more: found.size - 1 }
}

// A hint that the user may not read never matches. Even if it weren't quoted, they could spell it
// out from which searches find its puzzle.
fn matches(db: State, user: User, id: Str, sought: Str) -> Bool {
  hint = access.hint(db, id)
  not hint.is_withdrawn
    and access.may_read_hint(db, user, id, hint)
    and text_search.fold(access.hint_text(db, user, id)).contains(sought)
}
