// Solvers write hints, and see them all as a ladder.
import calls { CallError, Edit, Seen }
import server/backend { Tx, User }
import server/private_rows { Private }
import ../share/limits { most_hints }
import ./access
import ./access_spec { is_leader_or_solver, is_solver }
import ./account
import ./keys { JudgmentKey, Judgments, is_about }
import ./ladder { Rung }
import ./roles { Role }
import ./rows { Hint, HintText }
import ./saved_ladder { is_compared, is_on_ladder, tally }
import ./state { State }
import ./tables

// The words that a solver had in front of them when they decided something about a hint.
pub data Quote { id: Text, text: HintText }

pub data ShownHint {
  quote: Quote,
  place: Int,
  author: Text,
  is_by_leader: Bool,
  gave_more: Int,
  comparisons: Int,
  openings: Int,
  may_reword: Bool,
  may_withdraw: Bool,
}

// The gentlest comes first. This is none for a member who hasn't solved the puzzle.
export query all(user: User, db: State, puzzle_id: Text) -> List<ShownHint>? {
  // These leave the reply no freedom, which privacy.stet relies on.
  spec has_solved = is_leader_or_solver(db, user.id, user.role, puzzle_id)
  claim succeeds == db.puzzles.has(puzzle_id)
  claim if fails failure {
    failure is CallError(refusal) and identical(refusal, access.no_puzzle())
  }

  claim if succeeds { (result is not none) == has_solved }
  claim if succeeds and result is some(listed) {
    every hint in listed { agrees_with_rows(db, user, hint) }
  }

  // Each hint on the ladder is listed once, in its place and with its own figures.
  claim if succeeds and result is some(listed) {
    every id: Text {
      is_on_ladder(db, puzzle_id, id) == listed.any(it => it.quote.id == id)
    }
  }

  claim if succeeds and result is some(listed) {
    every i, hint in listed { shows(hint, tally(db, hint.quote.id), i + 1) }
  }

  claim if succeeds and result is some(listed) {
    every i in 0..listed.size {
      every j in i + 1..listed.size {
        ladder.belongs_before(tally(db, listed[i].quote.id), tally(db, listed[j].quote.id))
      }
    }
  }

  _ = access.puzzle(db, puzzle_id)
  if not access.has_solved(db, user.id, user.role, puzzle_id) { return none }
  rungs = ladder.in_order(db.rungs(puzzle_id))
  var hints = List<ShownHint>()
  for i, rung in rungs {
    invariant hints.size == i and every k in 0..i { shows(hints[k], rungs[k], k + 1) }
    invariant every hint in hints { agrees_with_rows(db, user, hint) }

    hints.push(shown(db, user, rung, i + 1))
  }

  prove every i, rung in rungs { hints[i].quote.id == rung.id }
  hints
}

spec fn shows(hint: ShownHint, rung: Rung, place: Int) -> Bool {
  (hint.quote.id, hint.place, hint.gave_more) == (rung.id, place, rung.gave_more)
    and hint.comparisons == rung.gave_more + rung.gave_less
}

spec fn agrees_with_rows(db: State, user: User, hint: ShownHint) -> Bool {
  saved = db.hints.row(hint.quote.id) else return false
  is_author = saved.author_id == user.id
  access.holds(saved.text, hint.quote.text)
    and hint.author == (db.names.row(saved.author_id) else "")
    and hint.is_by_leader == db.leaders.has(saved.author_id)
    and hint.openings == db.openings.count_in(:under(hint.quote.id))
    and hint.may_reword == (is_author and hint.comparisons == 0 and hint.openings == 0)
    and hint.may_withdraw == (is_author or user.role >= Role.leader.rank())
}

fn shown(db: State, user: User, rung: Rung, place: Int) -> ShownHint {
  hint = access.hint(db, rung.id)
  ShownHint {
    quote: quote(db, user, rung.id),
    place,
    author: account.name_of(db, hint.author_id),
    is_by_leader: db.leaders.has(hint.author_id),
    gave_more: rung.gave_more,
    comparisons: rung.comparisons(),
    openings: db.openings.count_under(rung.id),
    may_reword: access.reword_refusal(db, user.id, rung.id, hint) is none,
    may_withdraw: access.may_withdraw(user.id, user.role, hint),
  }
}

pub fn quote(db: State, user: User, id: Str) -> Quote {
  Quote { id, text: access.hint_text(db, user, id) }
}

// Returns the new hint's id.
export mutation write(edit db: State, edit tx: Tx, puzzle_id: Text, text: HintText) -> Text {
  spec writer_id = (old tx).user_id
  spec earlier = saved_ladder.written_by(old db, puzzle_id, writer_id)
  claim succeeds == (is_solver(old db, old tx, puzzle_id) and earlier < 20)
  claim if fails { identical(db, old db) }
  claim if succeeds {
    is_on_ladder(db, puzzle_id, result) and access.holds(db.hints.row(result)?.text, old text)
  }

  // It's the writer's, and it takes no other hint's place.
  claim if succeeds {
    db.hints.row(result)?.author_id == writer_id
      and not (old db).hints.has(result)
      and db.hints.differs_only_at((old db).hints, result)
  }

  claim identical(db, State { ..old db, hints: db.hints })

  access.check_solver(db, tx, puzzle_id)
  if db.written_count(puzzle_id, tx.user_id) >= most_hints {
    fail calls.invalid(
      "You can write at most {most_hints} hints for one puzzle, counting withdrawn ones."
    )
  }

  id = id_after(db.hint_ids(puzzle_id), tx.new_id())
  db.hints.insert(id, Hint { puzzle_id, author_id: tx.user_id, text: Private(tx.user_id, text) })
  id
}

// The store's ids are meant to grow, whatever the clock does, so this should always return
// `new_id`. But nothing proves that of them, and the ladder's ties depend on it.
fn id_after(older_ids: [Text], new_id: Str) -> Text {
  claim every older_id in older_ids { older_id < result }

  newest = older_ids.max() else return new_id
  if newest < new_id { new_id } else { "{newest}0" }
}

export mutation reword(
  user: User,
  edit db: State,
  edit tx: Tx,
  id: Text,
  change: Edit<HintText>,
) -> HintText {
  var hint = access.hint(db, id)
  if access.reword_refusal(db, tx.user_id, id, hint) is some(reason) {
    fail calls.forbidden(reason)
  }

  text = change.over(access.hint_text(db, user, id))
  hint.text = Private(hint.author_id, text)
  db.hints.put(id, hint)
  text
}

// Takes a hint off the ladder. It isn't deleted, since those who have opened it keep it. Its
// author's judgments of it go, or a solver could move another hint with decoys.
export mutation withdraw(user: User, edit db: State, edit tx: Tx, seen: Seen<Quote>) {
  claim if succeeds { db.hints.row(seen.value.id)?.is_withdrawn == true }
  claim if succeeds { db.hints.differs_only_at((old db).hints, seen.value.id) }
  claim identical(db, State { ..old db, hints: db.hints, judgments: db.judgments })

  // Just its author's judgments of it go, and withdrawing it again changes none.
  spec hint_id = seen.value.id
  spec was = (old db).hints.row(hint_id)
  spec is_withdrawing = succeeds and was?.is_withdrawn == false
  claim every key: JudgmentKey {
    earlier = (old db).judgments.row(key)
    goes = is_withdrawing and key.1 == was?.author_id and is_about(earlier, hint_id)
    identical(db.judgments.row(key), if goes { none } else { earlier })
  }

  // So if nobody else judged it, it adds to no other hint's counts.
  spec only_author_judged = every key: JudgmentKey {
    if is_about((old db).judgments.row(key), hint_id) { key.1 == was?.author_id }
  }

  claim if is_withdrawing and only_author_judged { not is_compared(db, hint_id) }

  id = seen.value.id
  var hint = access.hint(db, id)
  if not access.may_withdraw(tx.user_id, tx.role, hint) {
    fail calls.forbidden("Only its author or a leader can withdraw a hint.")
  }

  seen.check_unchanged(quote(db, user, id))
  if hint.is_withdrawn { return }
  drop_judgments(edit db.judgments, id, hint.author_id)
  hint.is_withdrawn = true
  db.hints.put(id, hint)
}

// This isn't given the State, so privacy.stet's proof can see that it doesn't read the hints.
fn drop_judgments(edit judgments: Judgments, hint_id: Str, judge_id: Str) {
  claim every key: JudgmentKey {
    earlier = (old judgments).row(key)
    goes = key.1 == judge_id and is_about(earlier, hint_id)
    identical(judgments.row(key), if goes { none } else { earlier })
  }

  dropped = keys.judgments_of(judgments, hint_id, judge_id)
  tables.remove_all(edit judgments, dropped)
}
