// A member who is at a dead end raises a hand, with a note on where they're stuck.
import calls { Edit, Seen }
import server/backend { Tx, User }
import server/private_rows { Private }
import ../share/hand_state { HandState }
import ../share/limits { most_hands }
import ./access
import ./access_spec { is_leader_or_solver, is_stuck }
import ./account
import ./keys { HandKey, Hands }
import ./ladder { Rung }
import ./roles { Role }
import ./rows { Hand, Note }
import ./saved_ladder { is_in_state, opened_count, opens_compared }
import ./state { State }
import ./tables

// A hand as someone saw it when they chose to lower it.
pub data Sighting { puzzle_id: Text, member_id: Text, raised_at: Moment, note: Note }

fn Sighting.new(db: State, user: User, key: HandKey, hand: Hand) -> Sighting {
  (puzzle_id, member_id) = key
  Sighting {
    puzzle_id,
    member_id,
    raised_at: hand.raised_at,
    note: access.hand_note(db, user, key),
  }
}

pub data OwnHand { sighting: Sighting, number: Int, title: Text, state: HandState }

// The oldest comes first.
export query mine(user: User, db: State) -> List<OwnHand> {
  // A member is sent all of their own hands and nobody else's, each in the state that their button
  // gives it.
  claim succeeds and every own in result { is_own(db, user, own) }

  claim succeeds and every puzzle_id: Text {
    if db.hands.has((puzzle_id, user.id)) { result.any(it => it.sighting.puzzle_id == puzzle_id) }
  }

  oldest_first = access.own_hands(db, user).sorted_by(((_, hand)) => hand.raised_at)
  oldest_first.map(((key, hand)) => {
    own_hand(db, user, key, hand) catch _ { panic("a hand goes with its puzzle") }
  })
}

spec fn is_own(db: State, user: User, own: OwnHand) -> Bool {
  saved = db.hands.row((own.sighting.puzzle_id, user.id)) else return false
  own.sighting.member_id == user.id
    and own.sighting.raised_at == saved.raised_at
    and access.holds(saved.note, own.sighting.note)
    and is_in_state(db, own.sighting.puzzle_id, user.id, own.state)
}

fn own_hand(db: State, user: User, key: HandKey, hand: Hand) -> OwnHand {
  claim if succeeds and key.1 == user.id and db.hands.row(key) == hand {
    is_own(db, user, result) and result.sighting.puzzle_id == key.0
  }

  rungs = db.rungs(key.0)
  proof db.hand_state_is_right(key.0, rungs, user.id)
  puzzle = access.puzzle(db, key.0)
  OwnHand {
    sighting: Sighting(db, user, key, hand),
    number: puzzle.number,
    title: puzzle.title,
    state: db.hand_state(rungs, user.id),
  }
}

// Only a leader is sent this.
pub data Raiser { name: Text, sighting: Sighting }

pub data ShownHand {
  note: Note,
  state: HandState,
  raised_at: Moment,
  hints_opened: Int,
  raiser: Raiser?,
}

// The oldest comes first. This is empty for a member who hasn't solved the puzzle.
export query on_puzzle(user: User, db: State, puzzle_id: Text) -> List<ShownHand> {
  spec is_leader = user.role >= Role.leader.rank()
  spec has_solved = is_leader_or_solver(db, user.id, user.role, puzzle_id)
  claim succeeds
    and result.size == if has_solved { db.hands.count_in(:under(puzzle_id)) } else { 0 }
  claim succeeds and every hand in result { (hand.raiser is not none) == is_leader }
  claim succeeds
    and every i, hand in result { shows(db, hand, access.hands_on(db, user, puzzle_id)[i].0) }

  claim succeeds and every i in 1..result.size { result[i - 1].raised_at <= result[i].raised_at }

  (rungs, raised) = (db.rungs(puzzle_id), access.hands_on(db, user, puzzle_id))
  prove every (key, _) in raised {
    is_in_state(db, puzzle_id, key.1, db.hand_state(rungs, key.1))
  } by {
    db.hand_state_is_right(puzzle_id, rungs, key.1)
  }

  raised.map(((key, hand)) => shown(db, user, rungs, key, hand))
}

spec fn shows(db: State, hand: ShownHand, key: HandKey) -> Bool {
  saved = db.hands.row(key) else return false
  access.holds(saved.note, hand.note)
    and hand.raised_at == saved.raised_at
    and hand.hints_opened == opened_count(db, key.0, key.1)
    and is_in_state(db, key.0, key.1, hand.state)
    and (if hand.raiser is some(raiser) {
      raiser.name == (db.names.row(key.1) else "")
        and raiser.sighting == Sighting {
          puzzle_id: key.0,
          member_id: key.1,
          raised_at: hand.raised_at,
          note: hand.note,
        }
    })
}

fn shown(db: State, user: User, rungs: [Rung], key: HandKey, hand: Hand) -> ShownHand {
  (puzzle_id, member_id) = key
  sighting = Sighting(db, user, key, hand)
  ShownHand {
    note: sighting.note,
    state: db.hand_state(rungs, member_id),
    raised_at: hand.raised_at,
    hints_opened: db.opened_ids(puzzle_id, member_id).size,
    raiser: if access.may_see_whose(user) {
      Raiser { name: account.name_of(db, member_id), sighting }
    } else {
      none
    },
  }
}

export mutation raise(edit db: State, edit tx: Tx, puzzle_id: Text, note: Note) {
  spec member_id = (old tx).user_id
  claim succeeds
    == (is_stuck(old db, old tx, puzzle_id)
      and not (old db).leaders.has(member_id)
      and not opens_compared(old db, puzzle_id, member_id)
      and not (old db).hands.has((puzzle_id, member_id))
      and saved_ladder.hands_of(old db, member_id) < 3)
  claim if succeeds {
    access.holds(db.hands.row((puzzle_id, member_id))?.note, old note)
  }

  claim changes_only(old db, db, (puzzle_id, member_id))

  access.check_may_raise(db, tx, puzzle_id)
  key = (puzzle_id, tx.user_id)
  if db.hands.has(key) {
    fail calls.invalid("You already have a hand up on this puzzle. You can reword its note.")
  }

  rungs = db.rungs(puzzle_id)
  proof db.hand_state_is_right(puzzle_id, rungs, tx.user_id)
  if db.hand_state(rungs, tx.user_id) is :ready {
    fail calls.invalid("Your next hint has been compared. Open that before you raise a hand.")
  }

  if db.hand_count(tx.user_id) >= most_hands {
    fail calls.invalid("You can have at most {most_hands} hands up. Lower one to raise another.")
  }

  last_turn = db.hands.all().under(puzzle_id).values().map(hand => hand.turn).max() else 0
  hand = Hand { note: Private(tx.user_id, note), raised_at: tx.now, turn: last_turn + 1 }
  db.hands.insert(key, hand)
}

export mutation reword(
  user: User,
  edit db: State,
  edit tx: Tx,
  puzzle_id: Text,
  change: Edit<Note>,
) -> Note {
  claim changes_only(old db, db, (puzzle_id, (old tx).user_id))

  key = (puzzle_id, tx.user_id)
  hand = access.own_hand(db, tx, puzzle_id)
  note = change.over(access.hand_note(db, user, key))
  db.hands.put(key, Hand { ..hand, note: Private(tx.user_id, note) })
  note
}

export mutation lower(user: User, edit db: State, edit tx: Tx, seen: Seen<Sighting>) {
  claim if succeeds {
    not db.hands.has((seen.value.puzzle_id, seen.value.member_id))
  }

  claim changes_only(old db, db, (seen.value.puzzle_id, seen.value.member_id))

  key = (seen.value.puzzle_id, seen.value.member_id)
  seen.check_unchanged(Sighting(db, user, key, access.hand_to_lower(db, tx, key)))
  db.hands.remove(key)
}

// For a member who has become a leader, or been disabled.
pub fn lower_all_of(edit hands: Hands, member_id: Str) {
  claim every key: HandKey {
    identical(hands.row(key), if key.1 == member_id { none } else { (old hands).row(key) })
  }

  claim hands.count_by(it => it.member, member_id) == 0

  raised = hands.all_with_key(it => it.member, member_id).keys()
  tables.remove_all(edit hands, raised)
}

// So no ladder changes, and no hint is opened.
spec fn changes_only(before: State, after: State, key: HandKey) -> Bool {
  identical(after, State { ..before, hands: after.hands })
    and after.hands.differs_only_at(before.hands, key)
}
