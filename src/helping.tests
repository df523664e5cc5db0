import calls { Edit }
import server/backend { fake_user }
import server/private_rows { Private }
import server/scenarios { TestClient, wait }
import ./account { joined, signed_in }
import ./hands { lower_hand, raise_hand }
import ./hints { written }
import ./keys
import ./main { play }
import ./marking { solve }
import ./posting { posted }
import ./rows { Hand, Hint, Judgment, Opening }
import ./setups { sample_puzzle }

fn numbers(solver: TestClient) -> List<Int> {
  solver.send(Server.helping.list()).map(it => it.number)
}

test "the longest wait comes first, and then the newest puzzle with a needy pair" with scenarios {
  play(() => {
    (leader, ann, di, ed) = (signed_in("admin"), joined("ann"), joined("di"), joined("ed"))
    [one, two, three, four, five] = List.filled_by(5, _ => posted(leader)) else never
    for id in [one, two, three, four] { solve(ann, leader, id) }
    for id in [three, four, three, four] { _ = written(leader, id, "A hint") }
    raise_hand(di, two)
    for (pause, id) in [(1h, one), (30m, two), (15m, five)] {
      wait(pause)
      raise_hand(ed, id)
    }

    wait(15m)
    _ = di.send(Server.hands.reword(two, Edit.of("", "Still stuck")))
    expect numbers(ann) == [2, 1, 4, 3] and ann.send(Server.helping.waiting_count()) == 3
    expect numbers(leader) == [2, 1, 5, 4, 3] and leader.send(Server.helping.waiting_count()) == 4
    expect numbers(di) == [] and di.send(Server.helping.waiting_count()) == 0

    wait(1h)
    lower_hand(di, two)
    raise_hand(di, two)
    expect numbers(ann) == [1, 2, 4, 3]
  })
}

// ## A plain version, written from the rules in NOTES.md
// There are few of each thing, so that there are many ties, and counts on both sides of five.

type Few = Int where 0 <= it <= 3

data PlainHint { is_withdrawn: Bool, opened_by: (Bool, Bool) }
data Say { judge: Few, gave_more: Few, gave_less: Few }

// `raised_at` is by stuck member. Judge 0 is the one who is helping out.
data PlainPuzzle {
  is_solved: Bool,
  hints: List<PlainHint>,
  says: List<Say>,
  raised_at: (Few?, Few?),
} where hints.size <= 4

fn saved(puzzles: [PlainPuzzle]) -> State {
  var db = State {}
  for at, puzzle in puzzles {
    id: Text = "{9 - at}"  // so that the order of the keys is no help
    db.puzzles.insert(id, sample_puzzle(at + 1))
    if puzzle.is_solved { db.solvers.insert((id, "0"), 1) }
    for slot, PlainHint { is_withdrawn, opened_by } in puzzle.hints {
      hint = Hint { puzzle_id: id, author_id: "1", text: Private("1", "Try."), is_withdrawn }
      db.hints.insert("{id}/{slot}", hint)
      if opened_by.0 {
        db.openings.insert(("{id}/{slot}", "di"), Opening { turn: 1 })
      }

      if opened_by.1 {
        db.openings.insert(("{id}/{slot}", "ed"), Opening { turn: 1 })
      }
    }

    for say in puzzle.standing_says() {
      judgment = Judgment { gave_more: "{id}/{say.gave_more}", gave_less: "{id}/{say.gave_less}" }
      db.judgments.insert(keys.judgment_key(id, "{say.judge}", judgment), judgment)
    }

    for (member, raised_at) in [("di", puzzle.raised_at.0), ("ed", puzzle.raised_at.1)] {
      hour = raised_at else continue
      hand = Hand { note: Private(member, ""), raised_at: Moment.epoch() + 1h * hour, turn: 1 }
      db.hands.insert((id, member), hand)
    }
  }

  db
}

fn Say.is_on(self, judge: Int, a: Int, b: Int) -> Bool {
  @judge == judge and ((@gave_more, @gave_less) == (a, b) or (@gave_more, @gave_less) == (b, a))
}

fn PlainPuzzle.standing_says(self) -> List<Say> {
  var standing = List<Say>()
  for say in @says {
    if say.gave_more == say.gave_less or max(say.gave_more, say.gave_less) >= @hints.size {
      continue
    }

    standing.retain(it => not it.is_on(say.judge, say.gave_more, say.gave_less))
    standing.push(say)
  }

  standing
}

fn PlainPuzzle.comparisons(self, slot: Int) -> Int {
  @standing_says().count(it => it.gave_more == slot or it.gave_less == slot)
}

fn PlainPuzzle.ladder(self) -> List<Int> {
  List.filled_by(@hints.size, i => i).filter(slot => not @hints[slot].is_withdrawn)
}

fn PlainPuzzle.waiting_hours(self) -> List<Int> {
  di_waits = @ladder().all(slot => @hints[slot].opened_by.0 or @comparisons(slot) == 0)
  ed_waits = @ladder().all(slot => @hints[slot].opened_by.1 or @comparisons(slot) == 0)
  var hours = List<Int>()
  if di_waits and @raised_at.0 is some(hour) { hours.push(hour) }
  if ed_waits and @raised_at.1 is some(hour) { hours.push(hour) }
  hours
}

fn PlainPuzzle.needy_pairs(self) -> Int {
  @ladder().sum(a => @ladder().count(b => {
    a < b
      and not @standing_says().any(it => it.is_on(0, a, b))
      and (@comparisons(a) < 5 or @comparisons(b) < 5)
  }))
}

fn check_against_plain(puzzles: [PlainPuzzle]) {
  solved = List.filled_by(puzzles.size, i => i).filter(i => puzzles[i].is_solved)
  var order = List<Int>()
  for hour in 0..=3 {
    order.extend(solved.filter(i => puzzles[i].waiting_hours().min() == hour))
  }

  order.extend(solved.reversed().filter(i => not order.has(i) and puzzles[i].needy_pairs() > 0))

  (db, user) = (saved(puzzles), fake_user("0"))
  expect list(user, db).map(it => (it.number, it.waiting_hands, it.needy_pairs))
    == order.map(i => (i + 1, Int(puzzles[i].waiting_hours().size), puzzles[i].needy_pairs()))
  expect waiting_count(user, db) == solved.sum(i => puzzles[i].waiting_hours().size)
}

type PlainPuzzles = List<PlainPuzzle> where it.size <= 6

test "Help out agrees with a plain version" (puzzles: PlainPuzzles) { check_against_plain(puzzles) }

// Drawn judgments seldom reach five, so here each pair gets up to four, with or without judge 0's.
test "it agrees on needy pairs when hints have around five comparisons" (
  counts: [Few; 6],
  first_judges: [Bool; 6],
  withdrawn: Few?,
) {
  var says = List<Say>()
  for i, (a, b) in [(0, 1), (0, 2), (0, 3), (1, 2), (1, 3), (2, 3)] {
    for judge in 0..=counts[i] {
      if judge == 0 and not first_judges[i] { continue }
      says.push(Say { judge: Few(judge), gave_more: Few(a), gave_less: Few(b) })
    }
  }

  hints =
    List.filled_by(4, i => PlainHint { is_withdrawn: withdrawn == i, opened_by: (false, false) })
  check_against_plain([PlainPuzzle { is_solved: true, hints, says, raised_at: (none, none) }])
}
