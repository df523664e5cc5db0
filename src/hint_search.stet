// Looks for a search in a puzzle's hints. `sought` is the search, folded and trimmed.
import text_search
import server/backend { User }
import ./access
import ./access_spec { may_read }
import ./ladder
import ./rows { HintText }
import ./saved_ladder { ids_of, is_on_ladder, tally }
import ./state { State }

// The words of the gentlest hint that matches, and how many more do.
pub data Match { text: HintText, more: Int }

// The rule in terms of the saved rows: the hint is on this puzzle's ladder, the user may read it,
// and its words contain the search.
pub spec fn is_hit(db: State, user: User, puzzle_id: Str, sought: Str, id: Str) -> Bool {
  opaque

  hint = db.hints.row(id) else return false
  is_on_ladder(db, puzzle_id, id) and may_read(db, user, id, hint) and any words: HintText {
    access.holds(hint.text, words) and text_search.fold(words).contains(sought)
  }
}

pub spec fn hit_count(db: State, user: User, puzzle_id: Str, sought: Str) -> Int {
  ids_of(db, puzzle_id).count(id => is_hit(db, user, puzzle_id, sought, id))
}

// The gentlest hit is quoted in its saved words, and the others are counted.
pub spec fn is_right(db: State, user: User, puzzle_id: Str, sought: Str, quoted: Match?) -> Bool {
  count = hit_count(db, user, puzzle_id, sought)
  found = quoted else return sought.is_empty() or count == 0
  not sought.is_empty()
    and found.more == count - 1
    and text_search.fold(found.text).contains(sought)
    and any id: Text {
      is_hit(db, user, puzzle_id, sought, id)
        and access.holds(db.hints.row(id)?.text, found.text)
        and every other: Text {
          if other != id and is_hit(db, user, puzzle_id, sought, other) {
            ladder.belongs_before(tally(db, id), tally(db, other))
          }
        }
    }
}

// This counts no judgments, since it's asked of every puzzle and not just those on the page.
pub fn finds(db: State, user: User, puzzle_id: Str, sought: Str) -> Bool {
  claim succeeds and result == (hit_count(db, user, puzzle_id, sought) > 0)

  db.hint_ids(puzzle_id).any(id => matches(db, user, id, sought))
}

pub fn gentlest(db: State, user: User, puzzle_id: Str, sought: Str) -> Match? {
  claim succeeds and is_right(db, user, puzzle_id, sought, result)

  if sought.is_empty() { return none }
  hits = db.hint_ids(puzzle_id).filter(id => matches(db, user, id, sought))
  prove every id in hits { is_hit(db, user, puzzle_id, sought, id) }
  prove identical(hits, ids_of(db, puzzle_id).filter(id => is_hit(db, user, puzzle_id, sought, id)))
  prove every id: Text { hits.has(id) == is_hit(db, user, puzzle_id, sought, id) }
  prove hits.size == hit_count(db, user, puzzle_id, sought)
  rungs = hits.map(id => db.rung(id))
  prove every id in hits { rungs.has(tally(db, id)) }
  first = try ladder.in_order(rungs).first()
  prove hits.has(first.id) and first == tally(db, first.id)
  prove every id in hits {
    id == first.id or ladder.belongs_before(first, tally(db, id))
  }

  text = access.hint_text(db, user, first.id)
  prove every words: HintText {
    if access.holds(db.hints.row(first.id)?.text, words) { identical(words, text) }
  }

  prove text_search.fold(text).contains(sought)
  Match { text, more: hits.size - 1 }
}

// A hint that the user may not read never matches. Even if it weren't quoted, they could spell it
// out from which searches find its puzzle.
fn matches(db: State, user: User, id: Str, sought: Str) -> Bool {
  claim succeeds == db.hints.has(id)
  claim if succeeds and db.hints.row(id) is some(saved) {
    result == is_hit(db, user, saved.puzzle_id, sought, id)
  }

  hint = access.hint(db, id)
  not hint.is_withdrawn
    and access.may_read_hint(db, user, id, hint)
    and text_search.fold(access.hint_text(db, user, id)).contains(sought)
}
