// A member who is at a dead end raises a hand, with a note on where they're stuck.
import calls { Edit, Seen }
import server/backend { Tx, User }
import server/private_rows { Private }
import ../share/limits { most_hands }
import ./access
import ./account
import ./keys { HandKey }
import ./ladder { Rung }
import ./rows { Hand, HandState, Note }
import ./state { State }

// A hand as someone saw it when they chose to lower it.
pub data Sighting { puzzle_id: Text, member_id: Text, raised_at: Moment, note: Note }

fn Sighting.new(db: State, user: User, key: HandKey, hand: Hand) -> Sighting {
  (puzzle_id, member_id) = key
  Sighting {
    puzzle_id,
    member_id,
    raised_at: hand.raised_at,
    note: access.hand_note(db, user, key),
  }
}

pub data OwnHand { sighting: Sighting, number: Int, title: Text, state: HandState }

// The oldest comes first.
export query mine(user: User, db: State) -> List<OwnHand> {
  oldest_first = access.own_hands(db, user).sorted_by(((_, hand)) => hand.raised_at)
  oldest_first.map(((key, hand)) => own_hand(db, user, key, hand))
}

fn own_hand(db: State, user: User, key: HandKey, hand: Hand) -> OwnHand {
  puzzle = access.puzzle(db, key.0)
  OwnHand {
    sighting: Sighting(db, user, key, hand),
    number: puzzle.number,
    title: puzzle.title,
    state: db.hand_state(db.rungs(key.0), user.id),
  }
}

// Only a leader is sent this.
pub data Raiser { name: Text, sighting: Sighting }

pub data ShownHand {
  note: Note,
  state: HandState,
  raised_at: Moment,
  hints_opened: Int,
  raiser: Raiser?,
}

// The oldest comes first. This is empty for a member who hasn't solved the puzzle.
export query on_puzzle(user: User, db: State, puzzle_id: Text) -> List<ShownHand> {
  rungs = db.rungs(puzzle_id)
  access.hands_on(db, user, puzzle_id).map(((key, hand)) => shown(db, user, rungs, key, hand))
}

fn shown(db: State, user: User, rungs: [Rung], key: HandKey, hand: Hand) -> ShownHand {
  (puzzle_id, member_id) = key
  sighting = Sighting(db, user, key, hand)
  ShownHand {
    note: sighting.note,
    state: db.hand_state(rungs, member_id),
    raised_at: hand.raised_at,
    hints_opened: db.opened_ids(puzzle_id, member_id).size,
    raiser: if access.may_see_whose(user) {
      Raiser { name: account.name_of(db, member_id), sighting }
    } else {
      none
    },
  }
}

export mutation raise(edit db: State, edit tx: Tx, puzzle_id: Text, note: Note) {
  access.check_may_raise(db, tx, puzzle_id)
  key = (puzzle_id, tx.user_id)
  if db.hands.has(key) {
    fail calls.invalid("You already have a hand up on this puzzle. You can reword its note.")
  }

  if db.hand_state(db.rungs(puzzle_id), tx.user_id) is :ready {
    fail calls.invalid("Your next hint has been compared. Open that before you raise a hand.")
  }

  if db.hand_count(tx.user_id) >= most_hands {
    fail calls.invalid("You can have at most {most_hands} hands up. Lower one to raise another.")
  }

  last_turn = db.hands.all().under(puzzle_id).values().map(hand => hand.turn).max() else 0
  hand = Hand { note: Private(tx.user_id, note), raised_at: tx.now, turn: last_turn + 1 }
  db.hands.insert(key, hand)
}

export mutation reword(
  user: User,
  edit db: State,
  edit tx: Tx,
  puzzle_id: Text,
  change: Edit<Note>,
) -> Note {
  key = (puzzle_id, tx.user_id)
  hand = access.own_hand(db, tx, puzzle_id)
  note = change.over(access.hand_note(db, user, key))
  db.hands.put(key, Hand { ..hand, note: Private(tx.user_id, note) })
  note
}

export mutation lower(user: User, edit db: State, edit tx: Tx, seen: Seen<Sighting>) {
  key = (seen.value.puzzle_id, seen.value.member_id)
  seen.check_unchanged(Sighting(db, user, key, access.hand_to_lower(db, tx, key)))
  db.hands.remove(key)
}
