// A stuck member opens hints one at a time, and keeps them.
import calls
import server/backend { Tx, User }
import ./access
import ./access_spec { is_stuck }
import ./account
import ./ladder
import ./rows { HintText, Opening }
import ./saved_ladder { can_open, is_compared, is_gentlest_unopened, opened_count }
import ./state { State }

pub data OpenedHint {
  key id: Text,
  text: HintText,
  author: Text,
  is_by_leader: Bool,
  is_withdrawn: Bool,
  asker_id: Text?,  // none for a hint of their own, which they can't ask about
  has_asked: Bool,
}

// All that a stuck member learns of a place on the ladder.
pub type Step = opened | next | closed

pub data Climb {
  opened: List<OpenedHint>,  // in the order that they were opened
  steps: List<Step>,         // from the gentlest to the strongest
  is_next_uncompared: Bool,
}

export query climb(user: User, db: State, puzzle_id: Text) -> Climb {
  // A member is shown just the hints that they've opened, in their saved words, whatever has
  // happened to the ladder since.
  claim succeeds and every id: Text {
    result.opened.any(hint => hint.id == id)
      == (db.hints.row(id)?.puzzle_id == puzzle_id and db.openings.has((id, user.id)))
  }

  claim succeeds
    and every hint in result.opened { access.holds(db.hints.row(hint.id)?.text, hint.text) }

  claim succeeds and every hint in result.opened {
    db.hints.row(hint.id) is some(saved) and hint.is_by_leader == db.leaders.has(saved.author_id)
  }

  // The page sends this count with a press, and whether it gave the warning.
  claim succeeds and result.opened.size == opened_count(db, puzzle_id, user.id)
  claim succeeds and every id: Text {
    if is_gentlest_unopened(db, puzzle_id, user.id, id) {
      result.is_next_uncompared == not is_compared(db, id)
    }
  }

  opened_ids = db.opened_ids(puzzle_id, user.id)
  next = db.next_hint(puzzle_id, user.id)
  Climb {
    opened: opened_ids.map(id => opened_hint(db, user, id)),
    steps: ladder.in_order(db.rungs(puzzle_id)).map(rung => {
      if opened_ids.has(rung.id) {
        Step.opened
      } else if next?.id == rung.id {
        Step.next
      } else {
        Step.closed
      }
    }),
    is_next_uncompared: next?.comparisons() == 0,
  }
}

fn opened_hint(db: State, user: User, id: Str) -> OpenedHint {
  hint = access.hint(db, id)
  OpenedHint {
    id,
    text: access.hint_text(db, user, id),
    author: account.name_of(db, hint.author_id),
    is_by_leader: db.leaders.has(hint.author_id),
    is_withdrawn: hint.is_withdrawn,
    asker_id: if hint.author_id == user.id { none } else { user.id },
    has_asked: db.threads.has((id, user.id)),
  }
}

// A hint can't be unread. So the page says how many it's showing, and whether it warned that the
// next is uncompared. A press on a screen that's behind in either way opens nothing.
export mutation open_next(
  edit db: State,
  edit tx: Tx,
  puzzle_id: Text,
  shown_count: Int,
  was_warned: Bool,
) {
  // A valid press succeeds, opens the gentlest unopened hint, and lowers their hand on this puzzle.
  // It changes nothing else.
  spec member_id = (old tx).user_id
  claim succeeds
    == (is_stuck(old db, old tx, puzzle_id)
      and shown_count == opened_count(old db, puzzle_id, member_id)
      and any id: Text {
        is_gentlest_unopened(old db, puzzle_id, member_id, id)
          and (was_warned or is_compared(old db, id))
      })

  claim if succeeds {
    any id: Text {
      is_gentlest_unopened(old db, puzzle_id, member_id, id)
        and db.openings.row((id, member_id))?.turn == shown_count + 1
        and db.openings.differs_only_at((old db).openings, (id, member_id))
    }
  }

  claim if succeeds { not db.hands.has((puzzle_id, member_id)) }
  claim db.hands.differs_only_at((old db).hands, (puzzle_id, member_id))
  claim identical(db, State { ..old db, openings: db.openings, hands: db.hands })

  // The claims above take saved_ladder.stet's words on trust. Each of these says something that
  // they wouldn't if those were wrong, so it isn't a repeat.

  // Some hint is always the gentlest, so with the warning shown, any that's left is enough.
  claim if was_warned and is_stuck(old db, old tx, puzzle_id) {
    succeeds
      == (shown_count == opened_count(old db, puzzle_id, member_id)
        and any id: Text { can_open(old db, puzzle_id, member_id, id) })
  }

  // Only one is the gentlest, so nobody is handed a possible spoiler without a warning.
  claim if succeeds and not was_warned {
    every id: Text {
      if db.openings.has((id, member_id)) and not (old db).openings.has((id, member_id)) {
        is_compared(old db, id)
      }
    }
  }

  // The count goes up, so the same press is refused if it comes again, from any screen.
  claim if succeeds { opened_count(db, puzzle_id, member_id) == shown_count + 1 }

  access.check_still_solving(db, tx, puzzle_id)
  if shown_count != db.opened_ids(puzzle_id, tx.user_id).size {
    fail calls.invalid("You've just opened a hint on another screen. Read that one first.")
  }

  next = db.next_hint(puzzle_id, tx.user_id)
    else fail calls.invalid("There are no more hints to open for now.")
  if next.comparisons() == 0 and not was_warned {
    fail calls.invalid(
      "The ladder has just changed, and nobody has compared the next hint. Press again if you still want it."
    )
  }

  spec opened_id = next.id
  db.openings.insert((next.id, tx.user_id), Opening { turn: shown_count + 1 })
  db.hands.remove((puzzle_id, tx.user_id))
  proof saved_ladder.opening_counts_once(old db, db, puzzle_id, tx.user_id, opened_id)
}
