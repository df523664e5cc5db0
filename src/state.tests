// These tests break each rule in `State.rules` on purpose. The mutations never do, so nothing else
// would notice if a rule were weakened or removed.
import server/private_rows { Private }
import ./setups { sample_puzzle }

const leader = Role.leader.rank()
const a_over_b = Judgment { gave_more: "a", gave_less: "b" }

fn solution_by(member_id: Str, answer: Str = "89") -> Solution {
  Solution {
    work: Private(member_id, rows.Work { answer, reasoning: "So." }),
    sent_at: Moment.epoch(),
  }
}

fn mark_for(member_id: Str, verdict: rows.Verdict, marked_by: Str) -> rows.Mark {
  rows.Mark { verdict, comment: Private(member_id, ""), marked_by, marked_at: Moment.epoch() }
}

fn put_mark(edit db: State, member_id: Str, verdict: rows.Verdict, marked_by: Str = "lea") {
  mark = mark_for(member_id, verdict, marked_by)
  db.solutions.put(("stairs", member_id, 1), Solution { ..solution_by(member_id), mark })
}

fn hint_by(author_id: Str, text: Str = "Start small.") -> Hint {
  Hint { puzzle_id: "stairs", author_id, text: Private(author_id, rows.HintText(text)) }
}

// Nobody has tried "beads". Ann's solution to "stairs" is waiting, and Cy has solved it, written
// four hints and found that "a" gives away more than "b". Bo and Di have opened "d", and Bo has
// asked about it.
fn sample_state() -> State {
  var sample = State { last_puzzle_number: 2 }
  for i, id in ["stairs", "beads"] { sample.puzzles.insert(id, sample_puzzle(i + 1)) }
  sample.solutions.insert(("stairs", "ann", 1), solution_by("ann"))
  put_mark(edit sample, "cy", :correct)
  sample.solvers.insert(("stairs", "cy"), 1)
  for id in ["a", "b", "c", "d"] { sample.hints.insert(id, hint_by("cy")) }
  sample.judgments.insert(("stairs", "cy", "a", "b"), a_over_b)
  for id in ["bo", "di"] { sample.openings.insert(("d", id), Opening { turn: 1 }) }
  sample.threads.insert(("d", "bo"), Thread { author_id: "cy" })
  put_message(edit sample, "d", "bo", "bo")
  sample
}

// Returns the name of the first rule that stops `user_id` from making this edit.
fn broken_rule(before: State, user_id: Str, role: Int = 0, make_edit: fn(edit State)) -> Text? {
  var after = copy before, tx = saved_state.fake_tx(user_id, Moment.epoch(), role)
  make_edit(edit after)
  saved_state.run_rules(before, after, edit tx)
  tx.broken_rule.map(error => "{error.text()}")
}

// Returns whether the rules let `user_id` make this edit to the sample.
fn is_allowed(user_id: Str, role: Int = 0, make_edit: fn(edit State)) -> Bool {
  broken_rule(sample_state(), user_id, role, make_edit) is none
}

// Naming the rule keeps another one from hiding a hole in it.
fn breaks(rule: Str, user_id: Str, role: Int = 0, make_edit: fn(edit State)) -> Bool {
  broken_rule(sample_state(), user_id, role, make_edit) == rule
}

test "only a leader sets someone else's name" {
  rule = "only a leader sets someone else's name"
  expect is_allowed("ann", db => db.names.put("ann", "Ann"))
  expect breaks(rule, "bo", db => db.names.put("ann", "Ann"))
  expect is_allowed("lea", leader, db => db.names.put("ann", "Ann"))
}

// This change's accounts are empty, so nobody has a leader's role.
test "the leaders are listed by role" {
  expect breaks("the leaders are listed by role", "lea", leader, db => db.leaders.put("ann", ()))
}

test "a new role is listed" {
  var sample = sample_state(), tx = saved_state.fake_tx("lea", Moment.epoch(), leader)
  id = members.add_account(edit tx, "ann@example.com", members.no_password(), database).id
  members.set_role(edit tx, id, leader, members.allowed_by_app(), database)
  is_listed = each(true, false)
  if is_listed { sample.leaders.put(id, ()) }
  saved_state.run_rules(sample_state(), sample, edit tx)
  expect tx.broken_rule.map(error => "{error.text()}")
    == if is_listed { none } else { some(Text("a new role is listed")) }
}

fn post(edit db: State, number: Int, last_number: Int) {
  db.puzzles.put("more", sample_puzzle(number))
  db.last_puzzle_number = last_number
}

test "only a leader changes puzzles" {
  rule = "only a leader changes puzzles"
  expect is_allowed("lea", leader, db => post(edit db, 3, 3))
  expect breaks(rule, "ann", db => post(edit db, 3, 3))
  expect breaks(rule, "ann", db => db.puzzles.remove(each("stairs", "beads")))
  expect is_allowed("lea", leader, db => db.puzzles.remove("beads"))
}

test "a puzzle in use isn't deleted" {
  rule = "a puzzle in use isn't deleted"
  expect breaks(rule, "lea", leader, db => db.puzzles.remove("stairs"))

  var sample = sample_state()
  if each(true, false) {
    sample.solutions.insert(("beads", "ann", 1), solution_by("ann"))
  } else {
    sample.hints.insert("e", Hint { ..hint_by("lea"), puzzle_id: "beads" })
  }

  expect broken_rule(sample, "lea", leader, db => db.puzzles.remove("beads")) == rule
}

test "a puzzle's number is never used again" {
  rule = "a puzzle's number is never used again"
  (number, last_number) = each((2, 2), (2, 3), (3, 2))
  expect breaks(rule, "lea", leader, db => post(edit db, number, last_number))
  expect breaks(rule, "lea", leader, db => db.puzzles.put("beads", sample_puzzle(1)))
  expect breaks(rule, "lea", leader, db => {
    db.puzzles.remove("beads")
    db.last_puzzle_number = 1
  })
}

test "only you write your solution" {
  rule = "only you write your solution"

  // Ann's is waiting, and Bo hasn't sent one.
  (sender, other) = each(("ann", "bo"), ("bo", "ann"))
  key = ("stairs", sender, 1)
  expect is_allowed(sender, db => db.solutions.put(key, solution_by(sender, "55")))
  expect breaks(rule, sender, db => db.solutions.put(key, solution_by(other, "55")))
  expect breaks(rule, other, db => db.solutions.put(key, solution_by(other, "55")))
  expect breaks(rule, "lea", leader, db => db.solutions.put(key, solution_by(sender, "55")))
  expect breaks(rule, "bo", db => db.solutions.remove(("stairs", "ann", 1)))
}

test "no solver or leader sends a solution, and nobody does for a missing puzzle" {
  (id, role, puzzle_id) = each(("cy", 0, "stairs"), ("lea", leader, "stairs"), ("bo", 0, "gone"))
  broken = broken_rule(sample_state(), id, role, db => {
    db.solutions.put((puzzle_id, id, db.attempt_count(puzzle_id, id) + 1), solution_by(id))
  })

  expect broken == "only the stuck send solutions"
}

test "one solution waits at a time" {
  var sample = sample_state()
  key = ("stairs", "ann", each(0, 2, 9))
  expect broken_rule(sample, "ann", db => db.solutions.put(key, solution_by("ann")))
    == "one solution waits at a time"
  expect is_allowed("ann", db => db.solutions.put(("beads", "ann", 1), solution_by("ann")))

  put_mark(edit sample, "ann", :not_yet)
  expect broken_rule(sample, "ann", db => db.solutions.put(key, solution_by("ann"))) is none
}

test "only a leader marks, and not their own" {
  rule = "only a leader marks, and not their own"
  expect is_allowed("lea", leader, db => put_mark(edit db, "ann", :not_yet))
  marker = each("ann", "cy")
  expect breaks(rule, marker, db => put_mark(edit db, "ann", :correct, marker))
  expect breaks(rule, "ann", leader, db => put_mark(edit db, "ann", :correct, "ann"))
  expect breaks(rule, "lea", leader, db => put_mark(edit db, "ann", :not_yet, "cy"))

  // Whoever owned the comment could read it.
  expect breaks(rule, "lea", leader, db => {
    mark = rows.Mark { ..mark_for("ann", :not_yet, "lea"), comment: Private("cy", "") }
    db.solutions.put(("stairs", "ann", 1), Solution { ..solution_by("ann"), mark })
  })
}

test "a marked solution never changes" {
  rule = "a marked solution never changes"
  expect breaks(rule, "lea", leader, db => put_mark(edit db, "cy", :not_yet))
  expect breaks(rule, "cy", db => db.solutions.put(("stairs", "cy", 1), solution_by("cy", "1")))
}

test "only a correct mark makes a solver" {
  rule = "only a correct mark makes a solver"
  verdict = each(rows.Verdict.correct, rows.Verdict.not_yet)
  is_saved = is_allowed("lea", leader, db => {
    put_mark(edit db, "ann", verdict)
    db.solvers.put(("stairs", "ann"), 1)
  })

  expect is_saved == (verdict is :correct)
  expect breaks(rule, "ann", db => db.solvers.put(("stairs", "ann"), 1))
  expect breaks(rule, "lea", leader, db => db.solvers.remove(("stairs", "cy")))
}

test "a correct mark makes a solver" {
  expect broken_rule(sample_state(), "lea", leader, db => put_mark(edit db, "ann", :correct))
    == "a correct mark makes a solver"
}

test "only solvers write hints" {
  rule = "only solvers write hints"
  expect is_allowed("cy", db => db.hints.put("new", hint_by("cy")))
  expect is_allowed("lea", leader, db => db.hints.put("new", hint_by("lea")))
  expect breaks(rule, "ann", db => db.hints.put("new", hint_by("ann")))
  expect breaks(rule, "cy", db => db.hints.put("new", hint_by("ann")))
  expect breaks(rule, "cy", db => db.hints.put("new", Hint { ..hint_by("cy"), puzzle_id: "beads" }))

  stray = Hint { ..hint_by("lea"), puzzle_id: "gone" }
  expect breaks(rule, "lea", leader, db => db.hints.put("new", stray))
}

// Cy has four hints already.
test "nobody writes too many hints, but whoever is over the limit keeps theirs" {
  var sample = sample_state()
  count = each(19, 20, 25)
  for i in 4..count {
    sample.hints.insert("e{i}", Hint { ..hint_by("cy"), is_withdrawn: true })
  }

  broken = broken_rule(sample, "cy", each(0, leader), db => db.hints.put("f", hint_by("cy")))
  expect broken == if count < 20 { none } else { some(Text("nobody writes too many hints")) }
  expect broken_rule(sample, "cy", db => db.hints.put("c", hint_by("cy", "Smaller."))) is none
  expect broken_rule(sample, "cy", db => withdraw(edit db, "c")) is none
}

test "a newer hint has a greater id" {
  rule = "a newer hint has a greater id"
  expect is_allowed("cy", db => db.hints.put("e", hint_by("cy")))
  expect breaks(rule, "cy", db => db.hints.put(each("0", "cc"), hint_by("cy")))
}

test "a hint stays its author's" {
  rule = "a hint stays its author's"
  withdrawn = Hint { ..hint_by("cy"), is_withdrawn: true }
  expect is_allowed("cy", db => db.hints.put("c", hint_by("cy", "Start smaller.")))
  expect is_allowed("lea", leader, db => db.hints.put("c", withdrawn))
  expect breaks(rule, "ann", db => db.hints.put("c", withdrawn))
  expect breaks(rule, "lea", leader, db => db.hints.put("c", hint_by("cy", "Start smaller.")))
  expect breaks(rule, "lea", leader, db => db.hints.put("c", Hint {
    ..hint_by("cy"),
    author_id: "lea",
  }))

  expect breaks(rule, "cy", db => db.hints.remove("c"))
}

test "a hint in use keeps its words" {
  rule = "a hint in use keeps its words"
  expect breaks(rule, "cy", db => db.hints.put(each("a", "b", "d"), hint_by("cy", "It's 89.")))
}

fn with_c_withdrawn() -> State {
  var sample = sample_state()
  sample.hints.put("c", Hint { ..hint_by("cy"), is_withdrawn: true })
  sample
}

test "a withdrawn hint never changes" {
  hint = each(hint_by("cy"), Hint { ..hint_by("cy", "It's 89."), is_withdrawn: true })
  expect broken_rule(with_c_withdrawn(), "cy", each(0, leader), db => db.hints.put("c", hint))
    == "a withdrawn hint never changes"
}

test "only solvers judge, each for themselves" {
  rule = "only solvers judge, each for themselves"
  expect is_allowed("lea", leader, db => db.judgments.put(("stairs", "lea", "a", "b"), a_over_b))
  expect breaks(rule, "ann", db => db.judgments.put(("stairs", "ann", "a", "b"), a_over_b))
  expect breaks(rule, "cy", db => db.judgments.put(("stairs", "lea", "a", "b"), a_over_b))
  expect breaks(rule, "lea", leader, db => db.judgments.remove(("stairs", "cy", "a", "b")))
}

fn withdraw(edit db: State, hint_id: Str) {
  db.hints.put(hint_id, Hint { ..hint_by("cy"), is_withdrawn: true })
}

test "a withdrawal drops its author's says" {
  (hint_id, (user_id, role)) = (each("a", "b"), each(("cy", 0), ("lea", leader)))
  expect breaks(
    "a withdrawal drops its author's says",
    user_id,
    role,
    db => withdraw(edit db, hint_id),
  )
  expect is_allowed(user_id, role, db => {
    withdraw(edit db, hint_id)
    db.judgments.remove(("stairs", "cy", "a", "b"))
  })
}

test "a withdrawal drops nobody else's say, nor its author's on another pair" {
  var sample = sample_state()
  sample.judgments.insert(("stairs", "di", "a", "c"), Judgment { gave_more: "a", gave_less: "c" })
  broken = broken_rule(sample, "lea", leader, db => {
    withdraw(edit db, "c")
    db.judgments.remove(each(("stairs", "di", "a", "c"), ("stairs", "cy", "a", "b")))
  })

  expect broken == "only solvers judge, each for themselves"
}

test "a judge has one say on each pair" {
  rule = "a judge has one say on each pair"
  key = each(("stairs", "lea", "b", "a"), ("stairs", "lea", "a", "c"), ("beads", "lea", "a", "b"))
  expect breaks(rule, "lea", leader, db => db.judgments.put(key, a_over_b))
}

test "a withdrawn hint isn't judged" {
  judgment =
    each(Judgment { gave_more: "a", gave_less: "c" }, Judgment { gave_more: "c", gave_less: "a" })
  key = ("stairs", "cy", "a", "c")
  expect is_allowed("cy", db => db.judgments.put(key, judgment))
  expect broken_rule(with_c_withdrawn(), "cy", db => db.judgments.put(key, judgment))
    == "a withdrawn hint isn't judged"

  var judged = with_c_withdrawn()
  judged.judgments.put(key, judgment)
  expect broken_rule(judged, "cy", db => db.judgments.remove(key)) is none
}

test "no solver or leader opens a hint" {
  (id, role) = each(("cy", 0), ("lea", leader))
  expect broken_rule(sample_state(), id, role, db => db.openings.put(("b", id), Opening {
    turn: 1,
  })) == "no solver or leader opens a hint"
}

test "hints are opened one at a time, even of different puzzles" {
  var sample = sample_state()
  sample.hints.insert("e", Hint { ..hint_by("lea"), puzzle_id: "beads" })
  broken = broken_rule(sample, "ann", db => {
    for id in ["b", "e"] { db.openings.put((id, "ann"), Opening { turn: 1 }) }
  })

  expect broken == "hints are opened one at a time"
}

test "you open only your gentlest unopened hint" {
  rule = "you open only your gentlest unopened hint"
  (first, second) = (Opening { turn: 1 }, Opening { turn: 2 })
  expect is_allowed("ann", db => db.openings.put(("b", "ann"), first))
  expect breaks(rule, "ann", db => db.openings.put((each("a", "c", "d"), "ann"), first))
  expect breaks(rule, "bo", db => db.openings.put(("b", "ann"), first))
  expect breaks(rule, "ann", db => {
    db.openings.put(("b", "ann"), first)
    db.openings.put(("a", "ann"), second)
  })
}

test "an opened hint stays opened" {
  rule = "an opened hint stays opened"
  expect breaks(rule, each("bo", "cy"), each(0, leader), db => db.openings.remove(("d", "bo")))
}

fn hand_of(member_id: Str, note: Str = "Stuck") -> Hand {
  Hand { note: Private(member_id, rows.Note(note)), raised_at: Moment.epoch(), turn: 1 }
}

fn with_hand_up() -> State {
  var sample = sample_state()
  sample.hands.insert(("beads", "ann"), hand_of("ann"))
  sample
}

// "beads" has no hints, and the next of "stairs" has been compared.
test "you raise your hand at a dead end" {
  rule = "you raise your hand at a dead end"
  key = ("beads", "ann")
  expect is_allowed("ann", db => db.hands.put(key, hand_of("ann")))
  expect breaks(rule, "bo", each(0, leader), db => db.hands.put(key, hand_of("ann")))
  expect breaks(rule, "ann", leader, db => db.hands.put(key, hand_of("ann")))
  expect breaks(rule, "ann", db => db.hands.put(("stairs", "ann"), hand_of("ann")))

  backdated = Hand { ..hand_of("ann"), raised_at: Moment.epoch() - 1h }
  expect breaks(rule, "ann", db => db.hands.put(key, backdated))
}

test "nobody has too many hands up" {
  var sample = sample_state()
  count = each(2, 3)
  for i in 0..count {
    sample.puzzles.insert("{i}", sample_puzzle(i))
    sample.hands.insert(("{i}", "ann"), hand_of("ann"))
  }

  broken = broken_rule(sample, "ann", db => db.hands.put(("beads", "ann"), hand_of("ann")))
  expect broken == if count < 3 { none } else { some(Text("nobody has too many hands up")) }
}

test "a hand stays its member's" {
  rule = "a hand stays its member's"
  key = ("beads", "ann")
  (id, role) = each(("ann", 0), ("bo", 0), ("lea", leader))
  expect broken_rule(with_hand_up(), id, role, db => db.hands.put(key, hand_of("ann", "Lost")))
    == if id == "ann" { none } else { some(Text(rule)) }
  expect broken_rule(with_hand_up(), id, role, db => db.hands.remove(key))
    == if id != "bo" { none } else { some(Text(rule)) }

  older = each(
    Hand { ..hand_of("ann"), raised_at: Moment.epoch() - 1h },
    Hand { ..hand_of("ann"), turn: 0 },
  )
  expect broken_rule(with_hand_up(), id, role, db => db.hands.put(key, older)) == rule
}

test "opening a hint lowers a hand" {
  var sample = sample_state()
  sample.hands.insert(("stairs", "ann"), hand_of("ann"))
  is_lowered = each(true, false)
  broken = broken_rule(sample, "ann", db => {
    db.openings.put(("b", "ann"), Opening { turn: 1 })
    if is_lowered { db.hands.remove(("stairs", "ann")) }
  })

  expect broken == if is_lowered { none } else { some(Text("opening a hint lowers a hand")) }
}

test "only the stuck have a hand up" {
  rule = "only the stuck have a hand up"
  expect breaks(rule, "ann", db => db.hands.put(("gone", "ann"), hand_of("ann")))
  expect broken_rule(with_hand_up(), "lea", leader, db => db.puzzles.remove("beads")) == rule

  var sample = sample_state()
  sample.hands.insert(("stairs", "ann"), hand_of("ann"))
  sample.leaders.insert("bo", ())
  expect broken_rule(sample, "bo", db => db.hands.put(("beads", "bo"), hand_of("bo"))) == rule
  expect broken_rule(sample, "lea", leader, db => {
    put_mark(edit db, "ann", :correct)
    db.solvers.put(("stairs", "ann"), 1)
  }) == rule

  var promoted = copy sample
  promoted.leaders.put("ann", ())
  expect not rules.hands_are_stuck(sample, promoted)
}

fn put_message(edit db: State, hint_id: Str, asker_id: Str, sender_id: Str, age: Duration = 0s) {
  message = Message { sender_id, text: Private(asker_id, "Hello"), sent_at: Moment.epoch() - age }
  db.messages.put((hint_id, asker_id, db.messages.count_under((hint_id, asker_id)) + 1), message)
}

test "only an opener and the author talk" {
  rule = "only an opener and the author talk"
  speaker = each("bo", "cy", "ann", "lea")
  role = if speaker == "lea" { leader } else { 0 }
  expect is_allowed(speaker, role, db => put_message(edit db, "d", "bo", speaker))
    == (speaker is "bo" | "cy")
  expect breaks(rule, speaker, role, db => db.threads.put(("d", "di"), Thread { author_id: "cy" }))

  expect breaks(rule, speaker, role, db => put_message(edit db, "a", "bo", speaker))
  expect breaks(rule, speaker, role, db => db.messages.remove(("d", "bo", 1)))
  expect breaks(rule, "bo", db => put_message(edit db, "d", "bo", "cy"))
}

// A message was sent whole days from now, give or take a millisecond.
type Offset = Int where -1 <= it <= 1
data Sent { is_by_cy: Bool, is_to_bo: Bool, days: Offset, ms: Offset }

// The claims rest on this count, and a proof doesn't know how many rows are in a range of an index.
test "a day's messages are one sender's, in any conversation and any order" (history: List<Sent>) {
  var db = State {}
  for Sent { is_by_cy, is_to_bo, days, ms } in history {
    sender_id = if is_by_cy { "cy" } else { "cyd" }
    put_message(edit db, "d", if is_to_bo { "bo" } else { "di" }, sender_id, 24h * days + 1ms * ms)
  }

  expect db.daily_count("cy", Moment.epoch())
    == history.count(it => it.is_by_cy and (it.days == 0 or it.ms == -it.days))
}

const flooding = "nobody sends too many messages"

test "nobody sends over 200 messages in 24 hours, to the millisecond, or backdates one" {
  var sample = sample_state()
  (age, still_counts) =
    each((0s, true), (24h - 1ms, true), (24h, false), (1ms - 24h, true), (-24h, false))
  for _ in 0..199 { put_message(edit sample, "d", "di", "cy", age) }
  expect broken_rule(sample, "cy", db => put_message(edit db, "d", "bo", "cy")) is none

  put_message(edit sample, "d", "di", "cy", age)
  broken = broken_rule(sample, "cy", each(0, leader), db => put_message(edit db, "d", "bo", "cy"))
  expect broken == if still_counts { some(Text(flooding)) } else { none }
  expect broken_rule(sample, "bo", db => put_message(edit db, "d", "bo", "bo")) is none
  expect breaks(flooding, "bo", db => put_message(edit db, "d", "bo", "bo", 24h))
  expect breaks(flooding, "bo", db => {
    for _ in 0..2 { put_message(edit db, "d", "bo", "bo") }
  })
}

test "no conversation grows past 1,000 messages, but a longer one can be marked as read" {
  var sample = sample_state()
  length = each(999, 1_000, 1_200)
  for _ in 1..length { put_message(edit sample, "d", "bo", "cy", 48h) }
  broken = broken_rule(sample, "bo", db => put_message(edit db, "d", "bo", "bo"))
  expect broken == if length < 1_000 { none } else { some(Text(flooding)) }

  thread = Thread { author_id: "cy", asker_has_read: length }
  expect broken_rule(sample, "bo", db => db.threads.put(("d", "bo"), thread)) is none
}

test "a thread names its hint's author" {
  rule = "a thread names its hint's author"
  asker = each("bo", "di")
  expect is_allowed(asker, db => db.threads.put(("d", asker), Thread { author_id: "cy" }))
  expect breaks(rule, asker, db => db.threads.put(("d", asker), Thread { author_id: "lea" }))
  expect breaks(rule, "bo", db => db.threads.remove(("d", "bo")))
}
