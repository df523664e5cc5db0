// Proves that no reply depends on the words of a hint that its caller may not read. Each
// function here makes a call, rewords such a hint, makes the call again and compares the two,
// refusals included. Nothing calls them, and main.stet only imports them so that they're proved.
//
// Add a function for each new query that a member can call, and each new mutation that reads hints.
import calls { CallError, Edit, Seen }
import error
import text_search
import unicode
import server/backend { Tx, User }
import server/private_rows { Private }
import ./access
import ./access_spec { may_read }
import ./account
import ./comparing
import ./hands
import ./helping
import ./hint_search { Match, hit_count, is_hit }
import ./hints { Quote }
import ./ladder { belongs_before }
import ./opening
import ./puzzles { Show }
import ./questions
import ./rows { Hint, HintText, Note }
import ./saved_ladder { ids_of, is_on_ladder, rungs_of, tally }
import ./solutions
import ./state { State }

pub data Rewording { hint_id: Text, words: HintText }

// Gives the hint other words, unless the user may read it.
fn reworded(db: State, user: User, rewording: Rewording) -> State {
  claim look_alike(db, result, user)

  // Code can't call the spec. Without this, a slip in access.stet could leave nothing to compare.
  spec id = rewording.hint_id
  claim if db.hints.row(id) is some(saved) and not may_read(db, user, id, saved) {
    access.holds(result.hints.row(id)?.text, rewording.words)
  }

  var other = copy db
  var hint = db.hints.get(rewording.hint_id) else return other
  if access.may_read_hint(db, user, rewording.hint_id, hint) { return other }
  hint.text = Private(hint.text.owner, rewording.words)
  other.hints.put(rewording.hint_id, hint)
  other
}

// They differ only in the words of hints that the user may not read.
spec fn look_alike(db: State, other: State, user: User) -> Bool {
  identical(other, State { ..db, hints: other.hints }) and every id: Text {
    match (db.hints.row(id), other.hints.row(id)) {
      (some(hint), some(twin)) => identical(twin, Hint { ..hint, text: twin.text })
        and (identical(twin, hint) or not may_read(db, user, id, hint))
      (none, none) => true
      else => false
    }
  }
}

// A proof doesn't know by itself that an index finds the same rows once one of them has changed.
proof fn same_ladder(db: State, other: State, user: User, puzzle_id: Str) {
  require look_alike(db, other, user)

  claim identical(ids_of(db, puzzle_id), ids_of(other, puzzle_id))
  claim identical(rungs_of(db, puzzle_id), rungs_of(other, puzzle_id))

  ids = ids_of(db, puzzle_id)
  same_members_sorted(ids, ids_of(other, puzzle_id), (a, b) => a < b)
  filter_same(ids, id => is_on_ladder(db, puzzle_id, id), id => is_on_ladder(other, puzzle_id, id))
  map_same(
    ids.filter(id => is_on_ladder(db, puzzle_id, id)),
    id => tally(db, id),
    id => tally(other, id),
  )
}

proof fn same_ladders(db: State, other: State, user: User) {
  require look_alike(db, other, user)

  claim every id: Text { identical(rungs_of(db, id), rungs_of(other, id)) }

  prove every id: Text { identical(rungs_of(db, id), rungs_of(other, id)) } by {
    same_ladder(db, other, user, id)
  }
}

// A search can only hit what the user may read.
proof fn same_hits(db: State, other: State, user: User, puzzle_id: Str, sought: Str) {
  require look_alike(db, other, user)

  claim every id: Text {
    is_hit(db, user, puzzle_id, sought, id) == is_hit(other, user, puzzle_id, sought, id)
  }

  claim hit_count(db, user, puzzle_id, sought) == hit_count(other, user, puzzle_id, sought)

  same_ladder(db, other, user, puzzle_id)
  count_same(
    ids_of(db, puzzle_id),
    id => is_hit(db, user, puzzle_id, sought, id),
    id => is_hit(other, user, puzzle_id, sought, id),
  )
}

// There's only one right quote, and it's the same in both.
proof fn same_quote(
  db: State,
  other: State,
  user: User,
  puzzle_id: Str,
  sought: Str,
  a: Match?,
  b: Match?,
) {
  require look_alike(db, other, user)
  require hint_search.is_right(db, user, puzzle_id, sought, a)
  require hint_search.is_right(other, user, puzzle_id, sought, b)

  claim identical(a, b)

  same_hits(db, other, user, puzzle_id, sought)
  prove every id: Text { identical(tally(db, id), tally(other, id)) }
  prove every id: Text {
    if is_hit(db, user, puzzle_id, sought, id) { identical(db.hints.row(id), other.hints.row(id)) }
  }

  if (a, b) is (some(first), some(second)) {
    prove any id: Text {
      is_hit(db, user, puzzle_id, sought, id)
        and access.holds(db.hints.row(id)?.text, first.text)
        and access.holds(db.hints.row(id)?.text, second.text)
    }

    prove every id: Text {
      if access.holds(db.hints.row(id)?.text, first.text)
          and access.holds(db.hints.row(id)?.text, second.text) {
        identical(first.text, second.text)
      }
    }

    prove identical(first.text, second.text)
  }
}

proof fn holds_one_text<T: Copy + Owned + Equal>(saved: Private<T>?, a: T, b: T) {
  require access.holds(saved, a) and access.holds(saved, b)

  claim identical(a, b)
}

type Outcome<T> = replied(T) | refused(CallError) | failed(error.Error)

fn outcome<T>(call: fn() -> T fails CallError | error.Error) -> Outcome<T> {
  reply = call() catch failure {
    return match failure {
      CallError(refusal) => :refused(refusal)
      error.Error(cause) => :failed(cause)
    }
  }

  :replied(reply)
}

// ## Queries

pub fn climb_keeps_secret(
  db: State,
  user: User,
  rewording: Rewording,
  puzzle_id: Text,
) -> ProofOnly<Bool> fails nothing {
  claim result

  other = reworded(db, user, rewording)
  proof same_ladder(db, other, user, puzzle_id)
  before = outcome(() => opening.climb(user, db, puzzle_id))
  after = outcome(() => opening.climb(user, other, puzzle_id))
  proof_only(identical(before, after))
}

pub fn ladder_keeps_secret(
  db: State,
  user: User,
  rewording: Rewording,
  puzzle_id: Text,
) -> ProofOnly<Bool> fails nothing {
  claim result

  other = reworded(db, user, rewording)
  before = outcome(() => hints.all(user, db, puzzle_id))
  after = outcome(() => hints.all(user, other, puzzle_id))
  if (before, after) is (:replied(some(a)), :replied(some(b))) {
    // Both lists have the same hints, and there's only one way to order them.
    spec a_ids = a.map(it => it.quote.id)
    spec b_ids = b.map(it => it.quote.id)
    prove every id: Text { identical(tally(db, id), tally(other, id)) }
    prove every id: Text { a_ids.has(id) == is_on_ladder(db, puzzle_id, id) }
    prove every id: Text { b_ids.has(id) == is_on_ladder(other, puzzle_id, id) }
    proof same_members_sorted(a_ids, b_ids, (x, y) => belongs_before(tally(db, x), tally(db, y)))
    prove a.size == b.size and every i in 0..a.size { a[i].quote.id == b[i].quote.id }
    prove every hint in a { is_on_ladder(db, puzzle_id, hint.quote.id) }
    prove every i in 0..a.size {
      identical(db.hints.row(a[i].quote.id), other.hints.row(b[i].quote.id))
    }

    prove every i in 0..a.size { identical(a[i].quote.text, b[i].quote.text) } by {
      holds_one_text(db.hints.row(a[i].quote.id)?.text, a[i].quote.text, b[i].quote.text)
    }

    prove every i in 0..a.size { identical(a[i], b[i]) }
  }

  proof_only(identical(before, after))
}

pub fn puzzle_keeps_secret(
  db: State,
  user: User,
  rewording: Rewording,
  puzzle_id: Text,
) -> ProofOnly<Bool> fails nothing {
  claim result

  other = reworded(db, user, rewording)
  proof same_ladder(db, other, user, puzzle_id)
  before = outcome(() => puzzles.one(user, db, puzzle_id))
  after = outcome(() => puzzles.one(user, other, puzzle_id))
  proof_only(identical(before, after))
}

pub fn puzzle_list_keeps_secret(
  db: State,
  user: User,
  rewording: Rewording,
  search: Text,
  show: Show,
  page: Int,
) -> ProofOnly<Bool> fails nothing {
  claim result

  other = reworded(db, user, rewording)
  proof same_ladders(db, other, user)
  spec sought = unicode.trim(text_search.fold(search))
  prove every id: Text {
    hit_count(db, user, id, sought) == hit_count(other, user, id, sought)
  } by {
    same_hits(db, other, user, id, sought)
  }

  proof filter_same(
    db.puzzles.entries().reversed(),
    ((id, puzzle)) => puzzles.is_found(db, user, sought, show, id, puzzle),
    ((id, puzzle)) => puzzles.is_found(other, user, sought, show, id, puzzle),
  )
  prove identical(
    puzzles.all_found(db, user, sought, show),
    puzzles.all_found(other, user, sought, show),
  )
  before = outcome(() => puzzles.list(user, db, search, show, page))
  after = outcome(() => puzzles.list(user, other, search, show, page))
  if (before, after) is (:replied(a), :replied(b)) {
    prove a.puzzles.size == b.puzzles.size
    prove every i in 0..a.puzzles.size { a.puzzles[i].id == b.puzzles[i].id }
    prove every i in 0..a.puzzles.size {
      identical(a.puzzles[i].matching_hint, b.puzzles[i].matching_hint)
    } by {
      same_quote(
        db,
        other,
        user,
        a.puzzles[i].id,
        sought,
        a.puzzles[i].matching_hint,
        b.puzzles[i].matching_hint,
      )
    }

    prove every i in 0..a.puzzles.size { identical(a.puzzles[i], b.puzzles[i]) }
  }

  proof_only(identical(before, after))
}

pub fn own_hands_keep_secret(db: State, user: User, rewording: Rewording) -> ProofOnly<Bool>
    fails nothing {
  claim result

  other = reworded(db, user, rewording)
  proof same_ladders(db, other, user)
  before = outcome(() => hands.mine(user, db))
  after = outcome(() => hands.mine(user, other))
  if (before, after) is (:replied(a), :replied(b)) {
    prove a.size == b.size
    prove every i in 0..a.size { identical(a[i], b[i]) }
  }

  proof_only(identical(before, after))
}

pub fn hands_keep_secret(
  db: State,
  user: User,
  rewording: Rewording,
  puzzle_id: Text,
) -> ProofOnly<Bool> fails nothing {
  claim result

  other = reworded(db, user, rewording)
  proof same_ladder(db, other, user, puzzle_id)
  before = outcome(() => hands.on_puzzle(user, db, puzzle_id))
  after = outcome(() => hands.on_puzzle(user, other, puzzle_id))
  if (before, after) is (:replied(a), :replied(b)) {
    prove a.size == b.size
    spec raised = access.hands_on(db, user, puzzle_id)
    prove identical(raised, access.hands_on(other, user, puzzle_id))
    prove every id: Text { identical(tally(db, id), tally(other, id)) }
    prove every id: Text {
      is_on_ladder(db, puzzle_id, id) == is_on_ladder(other, puzzle_id, id)
    }

    prove every i in 0..a.size { identical(a[i].note, b[i].note) } by {
      holds_one_text(db.hands.row(raised[i].0)?.note, a[i].note, b[i].note)
    }

    prove every i in 0..a.size { identical(a[i], b[i]) }
  }

  proof_only(identical(before, after))
}

pub fn help_list_keeps_secret(db: State, user: User, rewording: Rewording) -> ProofOnly<Bool>
    fails nothing {
  claim result

  other = reworded(db, user, rewording)
  proof same_ladders(db, other, user)
  before = outcome(() => helping.list(user, db))
  after = outcome(() => helping.list(user, other))
  proof_only(identical(before, after))
}

pub fn waiting_count_keeps_secret(db: State, user: User, rewording: Rewording) -> ProofOnly<Bool>
    fails nothing {
  claim result

  other = reworded(db, user, rewording)
  proof same_ladders(db, other, user)
  before = outcome(() => helping.waiting_count(user, db))
  after = outcome(() => helping.waiting_count(user, other))
  proof_only(identical(before, after))
}

pub fn conversation_keeps_secret(
  db: State,
  user: User,
  rewording: Rewording,
  hint_id: Text,
  asker_id: Text,
) -> ProofOnly<Bool> fails nothing {
  claim result

  other = reworded(db, user, rewording)
  before = outcome(() => questions.one(user, db, hint_id, asker_id))
  after = outcome(() => questions.one(user, other, hint_id, asker_id))
  proof_only(identical(before, after))
}

pub fn inbox_keeps_secret(db: State, user: User, rewording: Rewording) -> ProofOnly<Bool>
    fails nothing {
  claim result

  other = reworded(db, user, rewording)
  before = outcome(() => questions.list(user, db))
  after = outcome(() => questions.list(user, other))
  proof_only(identical(before, after))
}

pub fn unread_count_keeps_secret(db: State, user: User, rewording: Rewording) -> ProofOnly<Bool>
    fails nothing {
  claim result

  other = reworded(db, user, rewording)
  before = outcome(() => questions.unread_count(user, db))
  after = outcome(() => questions.unread_count(user, other))
  proof_only(identical(before, after))
}

pub fn solutions_keep_secret(
  db: State,
  user: User,
  rewording: Rewording,
  puzzle_id: Text,
) -> ProofOnly<Bool> fails nothing {
  claim result

  other = reworded(db, user, rewording)
  before = outcome(() => solutions.mine(user, db, puzzle_id))
  after = outcome(() => solutions.mine(user, other, puzzle_id))
  proof_only(identical(before, after))
}

pub fn choices_keep_secret(
  db: State,
  user: User,
  rewording: Rewording,
  puzzle_id: Text,
) -> ProofOnly<Bool> fails nothing {
  claim result

  other = reworded(db, user, rewording)
  before = outcome(() => comparing.mine(user, db, puzzle_id))
  after = outcome(() => comparing.mine(user, other, puzzle_id))
  proof_only(identical(before, after))
}

pub fn account_keeps_secret(db: State, user: User, rewording: Rewording) -> ProofOnly<Bool>
    fails nothing {
  claim result

  other = reworded(db, user, rewording)
  before = outcome(() => account.me(user, db))
  after = outcome(() => account.me(user, other))
  proof_only(identical(before, after))
}

// ## Mutations
// These are the ones that read a hint's words or choose among hints. Each gives the same reply
// either way, and leaves nothing else different for a query to show.

fn is_by(user: User, tx: Tx) -> Bool { (user.id, user.role) == (tx.user_id, tx.role) }

pub fn press_keeps_secret(
  edit db: State,
  user: User,
  edit tx: Tx,
  rewording: Rewording,
  puzzle_id: Text,
  shown_count: Int,
  was_warned: Bool,
) -> ProofOnly<Bool> fails nothing {
  claim result

  if not is_by(user, tx) { return proof_only(true) }
  var other = reworded(db, user, rewording)
  proof same_ladder(db, other, user, puzzle_id)
  prove identical(db.next_hint(puzzle_id, user.id), other.next_hint(puzzle_id, user.id))
  before = outcome(() => opening.open_next(edit db, edit tx, puzzle_id, shown_count, was_warned))

  // allow(lost-edit): this run is only there to be compared.
  after = outcome(() => opening.open_next(edit other, edit tx, puzzle_id, shown_count, was_warned))
  prove (before is :replied(_)) == (after is :replied(_))
  prove identical(before, after)
  prove identical(other.hands, db.hands)
  proof_only(
    identical(before, after)
      and (db.openings.has((rewording.hint_id, user.id)) or look_alike(db, other, user))
  )
}

pub fn raising_keeps_secret(
  edit db: State,
  user: User,
  edit tx: Tx,
  rewording: Rewording,
  puzzle_id: Text,
  note: Note,
) -> ProofOnly<Bool> fails nothing {
  claim result

  if not is_by(user, tx) { return proof_only(true) }
  var other = reworded(db, user, rewording)
  proof same_ladder(db, other, user, puzzle_id)
  prove identical(db.rungs(puzzle_id), other.rungs(puzzle_id))
  prove db.hand_state(db.rungs(puzzle_id), user.id)
    == other.hand_state(other.rungs(puzzle_id), user.id)
  prove db.hand_count(user.id) == other.hand_count(user.id)
  before = outcome(() => hands.raise(edit db, edit tx, puzzle_id, note))

  // allow(lost-edit): this run is only there to be compared.
  after = outcome(() => hands.raise(edit other, edit tx, puzzle_id, note))
  prove (before is :replied(_)) == (after is :replied(_))
  prove identical(before, after)
  prove identical(other.hands, db.hands)
  proof_only(identical(before, after) and look_alike(db, other, user))
}

pub fn rewording_keeps_secret(
  edit db: State,
  user: User,
  edit tx: Tx,
  rewording: Rewording,
  id: Text,
  change: Edit<HintText>,
) -> ProofOnly<Bool> fails nothing {
  claim result

  if not is_by(user, tx) { return proof_only(true) }
  var other = reworded(db, user, rewording)
  before = outcome(() => hints.reword(user, edit db, edit tx, id, change))

  // allow(lost-edit): this run is only there to be compared.
  after = outcome(() => hints.reword(user, edit other, edit tx, id, change))
  proof_only(identical(before, after) and look_alike(db, other, user))
}

pub fn withdrawal_keeps_secret(
  edit db: State,
  user: User,
  edit tx: Tx,
  rewording: Rewording,
  seen: Seen<Quote>,
) -> ProofOnly<Bool> fails nothing {
  claim result

  if not is_by(user, tx) { return proof_only(true) }
  var other = reworded(db, user, rewording)
  before = outcome(() => hints.withdraw(user, edit db, edit tx, seen))

  // allow(lost-edit): this run is only there to be compared.
  after = outcome(() => hints.withdraw(user, edit other, edit tx, seen))
  proof_only(identical(before, after) and look_alike(db, other, user))
}

pub fn judging_keeps_secret(
  edit db: State,
  user: User,
  edit tx: Tx,
  rewording: Rewording,
  puzzle_id: Text,
  gave_more: Seen<Quote>,
  gave_less: Seen<Quote>,
) -> ProofOnly<Bool> fails nothing {
  claim result

  if not is_by(user, tx) { return proof_only(true) }
  var other = reworded(db, user, rewording)
  before = outcome(() => comparing.judge(user, edit db, edit tx, puzzle_id, gave_more, gave_less))

  // allow(lost-edit): this run is only there to be compared.
  after = outcome(() => comparing.judge(user, edit other, edit tx, puzzle_id, gave_more, gave_less))
  proof_only(identical(before, after) and look_alike(db, other, user))
}
