// Shows a solver the puzzles where they're needed.
import server/backend { User }
import ../share/hand_state { HandState }
import ./access
import ./access_spec { is_leader_or_solver }
import ./ladder { Rung }
import ./state { State }

// A pair is needy while one of its hints has fewer comparisons than this.
const enough_comparisons = 5

pub data Need {
  key puzzle_id: Text,
  number: Int,
  title: Text,
  waiting_hands: Int,
  waiting_since: Moment?,
  needy_pairs: Int,
  needs_hint: Bool,    // A waiting hand has none left to open.
  needs_second: Bool,  // A hand is waiting for the ladder's only hint to be compared.
}

export query list(user: User, db: State) -> List<Need> {
  claim succeeds
    and every it in result { is_leader_or_solver(db, user.id, user.role, it.puzzle_id) }

  needs = solved_ids(db, user).map(id => need(db, user, id))
  var listed = needs.filter(it => it.waiting_hands > 0 or it.needy_pairs > 0)
  listed.sort_with(comes_before)
  listed
}

// Those with a waiting hand come first, by the longest wait. Then come the rest, newest first.
fn comes_before(a: Need, b: Need) -> Bool {
  match (a.waiting_since, b.waiting_since) {
    (some(a_since), some(b_since)) => (a_since, a.number) < (b_since, b.number)
    (some(_), none) => true
    (none, some(_)) => false
    (none, none) => a.number > b.number
  }
}

// Every screen shows this, so it reads no ladder that has no hand up.
export query waiting_count(user: User, db: State) -> Int {
  with_hands = solved_ids(db, user).filter(id => db.hands.count_under(id) > 0)
  with_hands.sum(id => waiting_on(db, user, id, db.rungs(id)).size)
}

fn solved_ids(db: State, user: User) -> List<Text> {
  db.puzzles.all().keys().filter(id => access.has_solved(db, user.id, user.role, id))
}

fn need(db: State, user: User, puzzle_id: Str) -> Need {
  puzzle = db.puzzles.get(puzzle_id) else panic("it was just listed")
  rungs = db.rungs(puzzle_id)
  waiting = waiting_on(db, user, puzzle_id, rungs)
  Need {
    puzzle_id,
    number: puzzle.number,
    title: puzzle.title,
    waiting_hands: waiting.size,
    waiting_since: waiting.first()?.since,
    needy_pairs: needy_pairs(db, user, puzzle_id, rungs),
    needs_hint: waiting.any(it => it.state is :needs_hint),
    needs_second: waiting.any(it => it.state.needs_second(rungs.size)),
  }
}

data Wait { since: Moment, state: HandState }

// The longest wait comes first.
fn waiting_on(db: State, user: User, puzzle_id: Str, rungs: [Rung]) -> List<Wait> {
  access.hands_on(db, user, puzzle_id)
    .map(((key, hand)) => Wait { since: hand.raised_at, state: db.hand_state(rungs, key.1) })
    .filter(it => it.state is not :ready)
}

// A ladder has far more pairs than hints, so this counts them without listing them.
fn needy_pairs(db: State, user: User, puzzle_id: Str, rungs: [Rung]) -> Int {
  settled = rungs.count(rung => rung.comparisons() >= enough_comparisons)
  needy = pairs_among(rungs.size) - pairs_among(settled)
  if needy == 0 { return 0 }

  comparisons = Map.of(rungs, rung => (rung.id, rung.comparisons()))
  judged = db.judgments.all().under((puzzle_id, user.id)).values().count(judgment => {
    more = comparisons.get(judgment.gave_more) else return false
    less = comparisons.get(judgment.gave_less) else return false
    min(more, less) < enough_comparisons
  })

  needy - judged
}

fn pairs_among(count: Int) -> Int { count * (count - 1) / 2 }
