// These tests break each rule in `State.rules` on purpose. The mutations never do, so nothing else
// would notice if a rule were weakened or removed.
import server/private_rows { Private }

const leader = Role.leader.rank()

fn sample_puzzle() -> Puzzle {
  Puzzle {
    number: 1,
    title: "Stairs",
    statement: "How many ways?",
    heat: :mild,
    answer_key: Private("lea", "89"),
    posted_by: "lea",
    posted_at: Moment.epoch(),
  }
}

fn solution_by(member_id: Str, answer: Str = "89") -> Solution {
  Solution {
    work: Private(member_id, rows.Work { answer, reasoning: "So." }),
    sent_at: Moment.epoch(),
  }
}

// Lea has posted a puzzle, and Ann's solution is waiting.
fn sample_state() -> State {
  var sample = State {}
  sample.puzzles.insert("stairs", sample_puzzle())
  sample.solutions.insert(("stairs", "ann", 1), solution_by("ann"))
  sample
}

// Returns whether the rules let `user_id` make this edit to the sample.
fn is_allowed(user_id: Str, role: Int = 0, make_edit: fn(edit State)) -> Bool {
  before = sample_state()
  var after = copy before, tx = saved_state.fake_tx(user_id, Moment.epoch(), role)
  make_edit(edit after)
  saved_state.run_rules(before, after, edit tx)
  tx.broken_rule is none
}

test "only a leader sets someone else's name" {
  expect is_allowed("ann", db => db.names.put("ann", "Ann"))
  expect not is_allowed("bo", db => db.names.put("ann", "Ann"))
  expect is_allowed("lea", leader, db => db.names.put("ann", "Ann"))
}

test "only a leader changes puzzles" {
  expect is_allowed("lea", leader, db => db.puzzles.put("more", sample_puzzle()))
  expect not is_allowed("ann", db => db.puzzles.put("more", sample_puzzle()))
  expect not is_allowed("ann", db => db.puzzles.remove("stairs"))
}

test "only you write your solution" {
  key = ("stairs", "ann", each(1, 2))
  expect is_allowed("ann", db => db.solutions.put(key, solution_by("ann", "55")))
  expect not is_allowed("ann", db => db.solutions.put(key, solution_by("bo", "55")))
  expect not is_allowed("bo", db => db.solutions.put(key, solution_by("bo", "55")))
  expect not is_allowed("lea", leader, db => db.solutions.put(key, solution_by("ann", "55")))
  expect not is_allowed("bo", db => db.solutions.remove(("stairs", "ann", 1)))
}
