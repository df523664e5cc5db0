// These take the same steps on the real server and on the plain version in model.tests, and
// compare what's refused and what each person then sees.
import calls { Edit, Seen }
import tasks
import server/scenarios { Reply, TestClient, move_clock, power_loss, set_disk_fault, start, wait }
import ./account { joined, signed_in }
import ./comparing { Choice }
import ./hands { Sighting }
import ./helping
import ./hint_search { Match }
import ./hints { Quote, written }
import ./main { play }
import ./marking { Reading }
import ./model { Model, Person, Slot, Step }
import ./opening
import ./posting { posted }
import ./puzzles
import ./questions
import ./rows { HintText, Note, Standing, Verdict }
import ./solutions { work }

with scenarios

// `clients` and `ids` are by person, `hint_ids` by slot, and `raised_at` by a hand's number.
data Twins {
  clients: List<TestClient>,
  ids: List<Text>,
  puzzle_id: Text,
  hint_ids: List<Text> = [],
  raised_at: List<Moment> = [],
  model: Model = Model {},
}

// Ann has solved the puzzle, and there are three hints that nobody has compared. Bo has opened the
// first, and his solution is waiting. Cy has done nothing yet.
fn Twins.new() -> Twins {
  clients = Person.all.map(who => if who is :lea { signed_in("admin") } else { joined(who.name) })
  ids = clients.map(client => client.send(Server.account.me()).id)
  _ = written(clients[0], posted(clients[0], "Beads"), "This is another puzzle's.")
  var twins = Twins { clients, ids, puzzle_id: posted(clients[0]) }
  history: [Step] = [
    :send(:ann), :mark(:ann, :correct), :write(:ann), :write(:lea), :write(:ann), :press(:bo),
    :send(:bo),
  ]

  for step in history { twins.take_step(step, copy twins.model) }
  twins
}

fn Twins.take_step(edit self, step: Step, seen: Model) { @check(step, seen, @send(step, seen)) }

// Cuts the power, and starts again with the clock moved on by `hours`.
fn Twins.restart(edit self, hours: Int) {
  power_loss()
  move_clock(1h * hours)
  @model.hour += hours
  start([])
}

// Sends the call that the page would, if it showed `seen`.
fn Twins.send(self, step: Step, seen: Model) -> Reply {
  id = @puzzle_id
  match step {
    :send(who) => @client(who).post_call(Server.solutions.send(id, work("89")))
    :revise(who) => {
      Reading { attempt, work: was, .. } = @reading(who, seen)
      @client(who)
        .post_call(Server.solutions.revise(id, attempt, Edit.of(was, work("{was.answer}?"))))
    }
    :mark(who, verdict) =>
      @client(:lea).post_call(Server.marking.mark(Seen.of(@reading(who, seen)), verdict, ""))
    :write(who) => @client(who).post_call(Server.hints.write(id, HintText("By {who.name}")))
    :reword(who, slot) => {
      Quote { id: hint_id, text } = @quote(slot, seen)
      @client(who).post_call(Server.hints.reword(hint_id, Edit.of(text, HintText("{text}!"))))
    }
    :withdraw(who, slot) =>
      @client(who).post_call(Server.hints.withdraw(Seen.of(@quote(slot, seen))))
    :judge(who, more, less) => @client(who).post_call(
      Server.comparing.judge(id, Seen.of(@quote(more, seen)), Seen.of(@quote(less, seen)))
    )
    :take_back(who, a, b) => {
      choice = Choice { gave_more: @quote(a, seen).id, gave_less: @quote(b, seen).id }
      @client(who).post_call(Server.comparing.take_back(id, choice))
    }
    :press(who) => @client(who)
      .post_call(Server.opening.open_next(id, seen.opened_by(who).size, seen.warns(who)))
    :raise(who) => @client(who).post_call(Server.hands.raise(id, "Stuck"))
    :reword_note(who) => {
      was = @sighting(who, seen).note
      @client(who).post_call(Server.hands.reword(id, Edit.of(was, Note("{was}?"))))
    }
    :lower(by, whose) => @client(by).post_call(Server.hands.lower(Seen.of(@sighting(whose, seen))))
    :say(speaker, slot, asker) => @client(speaker)
      .post_call(Server.questions.send(@quote(slot, seen).id, @ids[Int(asker)], "Hello"))
  }
}

fn Twins.client(self, who: Person) -> read TestClient { @clients[Int(who)] }

fn Twins.quote(self, slot: Int, seen: Model) -> Quote {
  hint = seen.hints.get(slot) else return Quote { id: "missing", text: "Missing" }
  Quote { id: @hint_ids[slot], text: HintText(hint.text) }
}

fn Twins.sighting(self, who: Person, seen: Model) -> Sighting {
  hand = seen.hand_of(who)
  Sighting {
    puzzle_id: @puzzle_id,
    member_id: @ids[Int(who)],
    raised_at: hand.map(it => @raised_at[it.number]) else Moment.epoch(),
    note: Note(hand?.note else "None"),
  }
}

fn Twins.reading(self, who: Person, seen: Model) -> Reading {
  attempts = seen.attempts_by(who)
  Reading {
    puzzle_id: @puzzle_id,
    member_id: @ids[Int(who)],
    attempt: attempts.size,
    work: work(attempts.last()?.answer else "None"),
  }
}

// A step that only `State.rules` stopped would get a 500, and so fail this too.
fn Twins.check(edit self, step: Step, seen: Model, reply: Reply) {
  is_allowed = @model.apply(step, seen)
  expect reply.status() / 100 == if is_allowed { 2 } else { 4 }
  if is_allowed and step is :write(_) { @hint_ids.push(reply.text_at("")) }

  // In a race, the hand may be down again by now.
  if is_allowed and step is :raise(who) {
    own = @client(who).send(Server.hands.mine())
    @raised_at.push(own.first()?.sighting.raised_at else Moment.epoch())
  }
}

// ## What each person sees

fn Twins.check_screens(self) {
  for who in Person.all {
    @check_ladder(who)
    @check_climb(who)
    @check_searches(who)
    @check_hands(who)
    @check_solutions(who)
    @check_conversations(who)
  }
}

fn Twins.check_ladder(self, who: Person) {
  listed = @client(who).send(Server.hints.all(@puzzle_id))
  expect (listed is not none) == @model.has_solved(who)
  choices = @client(who).send(Server.comparing.mine(@puzzle_id))
  says = @model.says.filter(it => it.judge == who)
  expect choices.map(it => (it.gave_more, it.gave_less)).sorted()
    == says.map(it => (@hint_ids[it.gave_more], @hint_ids[it.gave_less])).sorted()

  ladder = listed else return
  expect ladder.map(it => it.quote) == @model.ladder().map(slot => @quote(slot, @model))
  expect ladder.map(it => (it.gave_more, it.comparisons, it.openings)) == @model.ladder().map(
    slot => (
      @model.gave_more(slot),
      @model.comparisons(slot),
      Int(@model.openings.count(it => it.slot == slot)),
    )
  )
}

fn Twins.check_climb(self, who: Person) {
  climb = @client(who).send(Server.opening.climb(@puzzle_id))
  (opened, next) = (@model.opened_by(who), @model.next_for(who))
  expect climb.opened.map(it => Quote { id: it.id, text: it.text })
    == opened.map(slot => @quote(slot, @model))
  expect climb.opened.map(it => it.is_withdrawn)
    == opened.map(slot => @model.hints[slot].is_withdrawn)
  expect climb.steps.map(it => (it is :opened, it is :next))
    == @model.ladder().map(slot => (opened.has(slot), next == slot))
  expect climb.is_next_uncompared == @model.warns(who)
}

// None of these is in a title or a statement, or in the other puzzle's hint.
fn Twins.check_searches(self, who: Person) {
  for search in ["by", " ANN ", "!"] {
    slots = @model.matching(who, search)
    cards = @client(who).send(Server.puzzles.list(search, :everything, 1)).puzzles
    expect cards.map(it => it.id) == if slots.is_empty() { [] } else { [@puzzle_id] }
    expect cards.first()?.matching_hint
      == slots.first().map(slot => Match { text: @quote(slot, @model).text, more: slots.size - 1 })
  }
}

fn Twins.check_hands(self, who: Person) {
  client = @client(who)
  expect client.send(Server.hands.mine()).map(it => (it.sighting, it.state))
    == @model.hands
      .filter(it => it.member == who)
      .map(_ => (@sighting(who, @model), @model.hand_state(who)))

  visible = @model.hands.filter(_ => @model.has_solved(who)).sorted_by(it => it.hour)
  shown = client.send(Server.hands.on_puzzle(@puzzle_id))
  expect shown.map(it => (Text(it.note), it.raised_at, it.state, it.hints_opened)) == visible.map(
    it => (
      it.note,
      @raised_at[it.number],
      @model.hand_state(it.member),
      Int(@model.opened_by(it.member).size),
    )
  )
  expect shown.filter_map(it => it.raiser?.name)
    == visible.filter(_ => who is :lea).map(it => Text(it.member.name))

  waiting: Int = visible.count(it => @model.hand_state(it.member) is not :ready)
  pairs = if @model.has_solved(who) { @model.needy_pairs(who) } else { 0 }
  listed = client.send(Server.helping.list()).map(it => (it.waiting_hands, it.needy_pairs))
  expect listed == if waiting + pairs > 0 { [(waiting, pairs)] } else { [] }
  expect client.send(Server.helping.waiting_count()) == waiting
}

fn Twins.check_solutions(self, who: Person) {
  attempts = @model.attempts_by(who)
  mine = @client(who).send(Server.solutions.mine(@puzzle_id))
  expect mine.map(it => (Text(it.work.answer), it.mark?.verdict))
    == attempts.map(it => (it.answer, it.verdict))

  puzzle = @client(who).send(Server.puzzles.one(@puzzle_id))
  solvers = @model.attempts.filter(it => it.verdict == :correct).map(it => Text(it.sender.name))
  expect puzzle.solvers.sorted() == solvers.sorted() and puzzle.hint_count == @model.ladder().size
  expect puzzle.standing == match attempts.last().map(it => it.verdict) {
    none => Standing.untried
    some(none) => Standing.waiting
    some(some(:not_yet)) => Standing.not_yet
    some(some(:correct)) => Standing.solved
  }
}

fn Twins.check_conversations(self, who: Person) {
  theirs = @model.messages.filter(it => who == it.asker or who == @model.hints[it.slot].author)
  var count = 0
  for listed in @client(who).send(Server.questions.list()) {
    said = theirs.filter(
      it => @hint_ids[it.slot] == listed.hint_id and @ids[Int(it.asker)] == listed.asker_id
    )
    shown = @client(who).send(Server.questions.one(listed.hint_id, listed.asker_id)).messages
    expect shown.map(it => it.is_mine) == said.map(it => it.speaker == who)
    count += shown.size
  }

  expect count == theirs.size
}

// ## One step after another

// A `stale` step is taken from the same screen as the step before it.
type Event = fresh(Step) | stale(Step) | power_cut(is_clock_set_back: Bool)
type Events = List<Event> where it.size <= 60

test "the server agrees with the plain version" (events: Events) {
  set_time_limit(2m)
  play(() => {
    var twins = Twins(), seen = copy twins.model
    for event in events {
      match event {
        :fresh(step) => {
          seen = copy twins.model
          twins.take_step(step, seen)
        }
        :stale(step) => twins.take_step(step, seen)
        :power_cut(is_clock_set_back) => twins.restart(if is_clock_set_back { -1 } else { 0 })
      }
    }

    twins.check_screens()
  })
}

// Bo's screen shows that his next hint has been compared, and then the ladder changes behind it.
test "a press from a screen that's behind agrees with it too, whatever has changed" {
  set_time_limit(2m)
  changes: List<Step> = [
    :write(:ann), :withdraw(:lea, 1), :judge(:lea, 2, 0), :take_back(:ann, 0, 1), :press(:bo),
  ]
  play(() => {
    var twins = Twins()
    twins.take_step(:judge(:ann, 0, 1), copy twins.model)
    seen = copy twins.model
    for step in changes {
      if each(false, true) { twins.take_step(step, copy twins.model) }
    }

    twins.take_step(:press(:bo), seen)
    twins.check_screens()
  })
}

// Ann wrote hints 0 and 2, and Lea wrote hint 1.
test "a withdrawal agrees with it too, whoever wrote, judged and withdraws the hint" {
  set_time_limit(2m)
  play(() => {
    var twins = Twins()
    for judge in [Person.ann, Person.lea] {
      for (more, less) in [(0, 1), (1, 2), (2, 0)] {
        twins.take_step(:judge(judge, Slot(more), Slot(less)), copy twins.model)
      }
    }

    twins.take_step(:withdraw(each(Person.ann, Person.lea), each(0, 1, 2)), copy twins.model)
    twins.check_screens()
  })
}

// Bo talks to Ann about hint 0, and to Lea about hint 1.
type Talk = to_ann | to_lea | from_ann | hours_pass(Hours)
type Hours = Int where -2 <= it <= 25
type Talks = List<Talk> where it.size <= 8

test "the daily limit agrees with it too, as the clock moves and the power is cut" (talks: Talks) {
  set_time_limit(5m)
  play(() => {
    var twins = Twins()
    twins.take_step(:press(:bo), copy twins.model)
    for talk in talks {
      step = match talk {
        :to_ann => Step.say(:bo, 0, :bo)
        :to_lea => Step.say(:bo, 1, :bo)
        :from_ann => Step.say(:ann, 0, :bo)
        :hours_pass(hours) => {
          twins.restart(hours)
          continue
        }
      }

      for _ in 0..110 { twins.take_step(step, copy twins.model) }
    }

    twins.check_screens()
  })
}

// ## Steps at the same time
// A simulation only has time for a dozen orders of a whole server's tasks. But changes take effect
// one at a time, so what matters most is which comes first, and these tests try every choice.

// The steps are all taken from the same screens, and arrive in this order. The disk is slow, so the
// last arrives before the first has been saved. Those in `earlier` are taken first, one by one.
fn check_race(steps: [Step], earlier: [Step] = []) {
  play(() => {
    var twins = Twins()
    for step in earlier { twins.take_step(step, copy twins.model) }
    seen = copy twins.model
    set_disk_fault(:slow(200ms))
    replies = tasks.map_index(steps.size, i => {
      wait(10ms * i)
      twins.send(steps[i], seen)
    })

    set_disk_fault(:ok)
    for i, step in steps { twins.check(step, seen, replies[i]) }
    twins.check_screens()
  })
}

// Any of these would be accepted by itself.
const rivals: List<Step> = [
  :send(:cy),
  :revise(:bo),
  :mark(:bo, :correct),
  :mark(:bo, :not_yet),
  :write(:ann),
  :reword(:lea, 1),
  :withdraw(:lea, 1),
  :judge(:ann, 1, 2),
  :judge(:ann, 2, 1),
  :take_back(:ann, 1, 2),
  :press(:bo),
  :say(:bo, 0, :bo),
]

test "any two steps at once, or the same one twice, act as one and then the other" {
  set_time_limit(5m)
  check_race([rivals[each(0..rivals.size)], rivals[each(0..rivals.size)]])
}

// Bo's hand is up, and Cy's isn't. Any of these would be accepted by itself.
const hand_rivals: List<Step> = [
  :raise(:cy),
  :reword_note(:bo),
  :lower(:bo, :bo),
  :lower(:lea, :bo),
  :press(:bo),
  :press(:cy),
  :mark(:bo, :correct),
  :judge(:ann, 1, 2),
]

test "any two steps at once that bear on a hand act as one and then the other" {
  set_time_limit(5m)
  steps = List.filled_by(2, _ => hand_rivals[each(0..hand_rivals.size)])
  check_race(steps, earlier: [:raise(:bo)])
}

fn in_any_order(take steps: List<Step>) -> List<Step> {
  List.filled_by(steps.size, _ => steps.remove(each(0..steps.size)))
}

test "presses, a judgment and a withdrawal act one at a time, in every order" {
  set_time_limit(2m)
  check_race(in_any_order([:press(:bo), :press(:bo), :judge(:ann, 1, 2), :withdraw(:ann, 2)]))
}

test "a hand that's raised twice, a press and a mark act one at a time, in every order" {
  set_time_limit(2m)
  check_race(in_any_order([:raise(:bo), :raise(:bo), :press(:bo), :mark(:bo, :correct)]))
}

test "judgments of one pair act one at a time, in every order" {
  set_time_limit(2m)
  check_race(in_any_order([
    :judge(:ann, 1, 2), :judge(:ann, 2, 1), :judge(:lea, 1, 2), :take_back(:ann, 2, 1),
  ]))
}

test "messages that cross keep the order they arrive in, whichever that is" {
  set_time_limit(2m)
  (question, answer) = (Step.say(:bo, 0, :bo), Step.say(:ann, 0, :bo))
  check_race(in_any_order([question, question, answer, answer]))
}

test "a mark, a revision, a new solution and a press act one at a time, in every order" {
  set_time_limit(2m)
  verdict = each(Verdict.correct, Verdict.not_yet)
  check_race(in_any_order([:mark(:bo, verdict), :revise(:bo), :send(:bo), :press(:bo)]))
}

// Ann has two hints already.
test "hints that are written at once stop at the limit, in every order" {
  set_time_limit(2m)
  steps = in_any_order([:write(:ann), :write(:ann), :withdraw(:ann, 0), :write(:lea)])
  check_race(steps, earlier: List.filled(17, Step.write(:ann)))
}

test "messages that are sent at once stop at the daily limit, in every order" {
  set_time_limit(2m)
  (to_ann, to_lea) = (Step.say(:bo, 0, :bo), Step.say(:bo, 1, :bo))
  earlier = [Step.press(:bo)] + List.filled(199, to_ann)
  check_race(in_any_order([to_ann, to_lea, :say(:ann, 0, :bo)]), earlier: earlier)
}
