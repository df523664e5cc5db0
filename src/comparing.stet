// Solvers judge which of two hints gives away more.
import calls { Seen }
import server/backend { Tx, User }
import ./access
import ./access_spec { is_solver }
import ./hints { Quote }
import ./keys
import ./rows { Judgment }
import ./saved_ladder { is_on_ladder }
import ./state { State }

// What a solver said about two hints, by their ids.
pub data Choice { gave_more: Text, gave_less: Text }

export query mine(user: User, db: State, puzzle_id: Text) -> List<Choice> {
  judgments = db.judgments.all().under((puzzle_id, user.id)).values()
  judgments.map(it => Choice { gave_more: it.gave_more, gave_less: it.gave_less })
}

// Judging a pair again replaces the earlier judgment. A Seen keeps a judgment of one wording from
// counting for another.
export mutation judge(
  user: User,
  edit db: State,
  edit tx: Tx,
  puzzle_id: Text,
  gave_more: Seen<Quote>,
  gave_less: Seen<Quote>,
) {
  spec more = gave_more.value
  spec less = gave_less.value
  claim if (user.id, user.role) == ((old tx).user_id, (old tx).role) {
    succeeds
      == (is_solver(old db, old tx, puzzle_id)
        and more.id != less.id
        and is_current(old db, puzzle_id, more)
        and is_current(old db, puzzle_id, less))
  }

  // It's saved the way round that it was said, in place of only this judge's say on this pair.
  claim if succeeds {
    key = (puzzle_id, (old tx).user_id, min(more.id, less.id), max(more.id, less.id))
    db.judgments.row(key) == Judgment { gave_more: more.id, gave_less: less.id }
      and db.judgments.differs_only_at((old db).judgments, key)
  }

  claim identical(db, State { ..old db, judgments: db.judgments })

  access.check_solver(db, tx, puzzle_id)
  judgment = Judgment { gave_more: gave_more.value.id, gave_less: gave_less.value.id }
  if judgment.gave_more == judgment.gave_less { fail calls.invalid("Choose two different hints.") }
  check_comparable(db, user, puzzle_id, gave_more)
  check_comparable(db, user, puzzle_id, gave_less)
  db.judgments.put(keys.judgment_key(puzzle_id, tx.user_id, judgment), judgment)
}

spec fn is_current(db: State, puzzle_id: Str, quote: Quote) -> Bool {
  is_on_ladder(db, puzzle_id, quote.id) and access.holds(db.hints.row(quote.id)?.text, quote.text)
}

fn check_comparable(db: State, user: User, puzzle_id: Str, seen: Seen<Quote>) {
  hint = access.hint(db, seen.value.id)
  if hint.puzzle_id != puzzle_id { fail calls.invalid("That hint is for another puzzle.") }
  if hint.is_withdrawn {
    fail calls.invalid("One of these hints has just been withdrawn.")
  }

  seen.check_unchanged(
    hints.quote(db, user, seen.value.id),
    message: "One of these hints has just been reworded. Read them again before you choose.",
  )
}

export mutation take_back(edit db: State, edit tx: Tx, puzzle_id: Text, choice: Choice) {
  // Just this judge's say on this pair goes, even if a hint of it has been withdrawn.
  claim succeeds == is_solver(old db, old tx, puzzle_id)
  claim if succeeds {
    (a, b) = (choice.gave_more, choice.gave_less)
    key = (puzzle_id, (old tx).user_id, min(a, b), max(a, b))
    not db.judgments.has(key) and db.judgments.differs_only_at((old db).judgments, key)
  }

  claim identical(db, State { ..old db, judgments: db.judgments })

  access.check_solver(db, tx, puzzle_id)
  judgment = Judgment { gave_more: choice.gave_more, gave_less: choice.gave_less }
  db.judgments.remove(keys.judgment_key(puzzle_id, tx.user_id, judgment))
}
