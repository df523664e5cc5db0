// What the server saves, and the rules that every change has to follow. Rows are held in memory,
// and each change is synced to a log on disk before the reply is sent.
import server/members
import server/saved_state
import server/store
import ../share/hand_state { HandState }
import ./keys {
  HandIndexes, HandKey, HintIndexes, JudgmentIndexes, JudgmentKey, MessageIndexes, MessageKey,
  SolutionIndexes, SolutionKey, ThreadIndexes, ThreadKey,
}
import ./ladder { Rung }
import ./roles { Role }
import ./rows {
  Hand, Hint, Judgment, Message, Opening, Puzzle, Solution, Standing, Thread, UserName,
}
import ./rules
import ./saved_ladder { can_open, is_gentlest_unopened, is_on_ladder, tally }

pub type State {
  // By user id. Others are shown these, and not email addresses.
  pub names: store.Table<Text, UserName> = store.Table(),

  // The ids of leaders and admins, for their badge. This repeats what the accounts say, since no
  // proof covers the reply of a query that reads those.
  pub leaders: store.Table<Text, ()> = store.Table(),

  pub puzzles: store.Table<Text, Puzzle> = store.Table(),  // by id
  pub last_puzzle_number: Int = 0,

  pub solutions: store.Table<SolutionKey, Solution, store.InMemory, SolutionIndexes> =
    store.Table(),

  // The attempt that was marked correct, by puzzle and member.
  pub solvers: store.Table<(Text, Text), Int> = store.Table(),

  // By id. A new id sorts after the earlier ones, which is how the ladder tells the older hint.
  pub hints: store.Table<Text, Hint, store.InMemory, HintIndexes> = store.Table(),

  pub judgments: store.Table<JudgmentKey, Judgment, store.InMemory, JudgmentIndexes> =
    store.Table(),

  pub openings: store.Table<(Text, Text), Opening> = store.Table(),  // by hint and member

  pub hands: store.Table<HandKey, Hand, store.InMemory, HandIndexes> = store.Table(),

  pub threads: store.Table<ThreadKey, Thread, store.InMemory, ThreadIndexes> = store.Table(),
  pub messages: store.Table<MessageKey, Message, store.InMemory, MessageIndexes> = store.Table(),
}

pub State is store.Tables

pub fn State.attempt_count(self, puzzle_id: Str, member_id: Str) -> Int {
  @solutions.count_under((puzzle_id, member_id))
}

pub fn State.has_waiting(self, puzzle_id: Str, member_id: Str) -> Bool {
  claim result == any attempt: Int {
    @solutions.row((puzzle_id, member_id, attempt)) is some(sent) and sent.mark is none
  }

  attempts = @solutions.all().under((puzzle_id, member_id)).to_list()
  prove every (key, sent) in attempts { @solutions.row((puzzle_id, member_id, key.2)) == sent }
  attempts.any(((_, sent)) => sent.mark is none)
}

pub fn State.standing(self, puzzle_id: Str, member_id: Str) -> Standing {
  attempt = @attempt_count(puzzle_id, member_id)
  latest = @solutions.get((puzzle_id, member_id, attempt)) else return :untried
  match latest.mark?.verdict {
    none => :waiting
    some(:not_yet) => :not_yet
    some(:correct) => :solved
  }
}

// The hints that are on a puzzle's ladder, with the oldest first.
pub fn State.rungs(self, puzzle_id: Str) -> List<Rung> {
  claim every rung in result {
    is_on_ladder(self, puzzle_id, rung.id) and rung == tally(self, rung.id)
  }

  claim every id: Text {
    if is_on_ladder(self, puzzle_id, id) { result.any(rung => rung.id == id) }
  }

  claim every i in 0..result.size {
    every j in i + 1..result.size { result[i].id != result[j].id }
  }

  claim identical(result, saved_ladder.rungs_of(self, puzzle_id))

  @hint_ids(puzzle_id).filter(id => @hints.get(id)?.is_withdrawn == false).map(id => @rung(id))
}

pub fn State.rung(self, hint_id: Str) -> Rung {
  claim result == tally(self, hint_id)

  Rung {
    id: hint_id,
    gave_more: @judgments.count_by(it => it.gave_more, hint_id),
    gave_less: @judgments.count_by(it => it.gave_less, hint_id),
  }
}

// The ids of a puzzle's hints, even those that have been withdrawn.
pub fn State.hint_ids(self, puzzle_id: Str) -> List<Text> {
  claim identical(result, saved_ladder.ids_of(self, puzzle_id))

  ids = @hints.all_with_key(it => it.puzzle, puzzle_id).keys()
  prove ids.strictly_sorted((a, b) => a < b)
  proof same_members_sorted(ids, saved_ladder.ids_of(self, puzzle_id), (a, b) => a < b)
  ids
}

// How many hints someone has written for a puzzle, even those that have been withdrawn.
pub fn State.written_count(self, puzzle_id: Str, author_id: Str) -> Int {
  claim result == min(saved_ladder.written_by(self, puzzle_id, author_id), 1 << 50)

  @hints.count_by(it => it.puzzle_and_author, (puzzle_id, author_id))
}

// The hints of a puzzle that a member has opened, in that order. Some may have been withdrawn.
pub fn State.opened_ids(self, puzzle_id: Str, member_id: Str) -> List<Text> {
  claim every id: Text {
    result.has(id) == (@hints.row(id)?.puzzle_id == puzzle_id and @openings.has((id, member_id)))
  }

  claim result.size == saved_ladder.opened_count(self, puzzle_id, member_id)

  opened_among(@hint_ids(puzzle_id), @openings, member_id)
}

// This isn't given the State, so privacy.stet's proofs can see that it doesn't read the hints.
fn opened_among(
  ids: [Text],
  openings: store.Table<(Text, Text), Opening>,
  member_id: Str,
) -> List<Text> {
  opened = ids.filter(id => openings.has((id, member_id)))
  opened.sorted_by(id => openings.get((id, member_id))?.turn else never)
}

pub fn State.next_hint(self, puzzle_id: Str, member_id: Str) -> Rung? {
  claim if result is some(next) {
    is_gentlest_unopened(self, puzzle_id, member_id, next.id) and next == tally(self, next.id)
  } else {
    every id: Text { not can_open(self, puzzle_id, member_id, id) }
  }

  ladder.gentlest_unopened(@rungs(puzzle_id), @opened_ids(puzzle_id, member_id))
}

// `rungs` are those of the hand's puzzle, so that all of its hands can share them. Uncompared hints
// come last, so the next has been compared if any that's left has.
pub fn State.hand_state(self, rungs: [Rung], member_id: Str) -> HandState {
  if rungs.any(rung => rung.comparisons() > 0 and not @openings.has((rung.id, member_id))) {
    :ready
  } else if rungs.any(rung => not @openings.has((rung.id, member_id))) {
    :needs_comparing
  } else {
    :needs_hint
  }
}

// `hand_state` never looks for the next hint, and yet it agrees with the button.
pub proof fn State.hand_state_is_right(self, puzzle_id: Str, rungs: [Rung], member_id: Str) {
  require max(puzzle_id.size, max(rungs.size, member_id.size)) <= Size.max_items()
  require every rung in rungs {
    is_on_ladder(self, puzzle_id, rung.id) and rung == tally(self, rung.id)
  }

  require every id: Text {
    if is_on_ladder(self, puzzle_id, id) { rungs.any(rung => rung.id == id) }
  }

  claim saved_ladder.is_in_state(self, puzzle_id, member_id, @hand_state(rungs, member_id))

  left = rungs.filter(rung => not @openings.has((rung.id, member_id)))
  if ladder.gentlest_unopened(left, []) is some(next) {
    prove is_gentlest_unopened(self, puzzle_id, member_id, next.id)
    prove (@hand_state(rungs, member_id) is :ready) == saved_ladder.is_compared(self, next.id)
  }
}

pub fn State.hand_count(self, member_id: Str) -> Int {
  claim result == min(saved_ladder.hands_of(self, member_id), 1 << 50)

  @hands.count_by(it => it.member, member_id)
}

// How many messages someone has sent less than 24 hours from `now`. There are only later ones if
// the clock has been set back, and those from a clock that was far too fast don't silence them.
pub fn State.daily_count(self, sender_id: Str, now: Moment) -> Int {
  sent = @messages.all_by(it => it.sender_and_time)
  sent.after((sender_id, now - 24h)).before((sender_id, now + 24h)).count()
}

pub const database = saved_state.Database<State>.new()

// Users sign in with an email address that they've shown is theirs. Their session is in a cookie.
pub const store_options: saved_state.Options = saved_state.Options {
  members: members.Options {
    token_transport: :cookie,
    names: :confirmed_emails,
    top_role: Role.admin.rank(),  // so that an admin who leaves can be removed by another
  },
}

pub State is saved_state.Stored {
  keeps_members = true
  keeps_jobs = true
  staff_role = Role.leader.rank()  // The lowest rank for an export that takes `Staff`.

  // This runs after every change, and nothing is saved if a rule is broken. Each `proved require`
  // has `stet prove` show that no mutation can break that rule. rules.stet spells them out.
  fn rules(before: State, after: State, edit tx: saved_state.Tx) {
    // A new table won't compile until it's listed here, as a reminder to give it a rule.
    State {
      names: _,
      leaders: _,
      puzzles: _,
      last_puzzle_number: _,
      solutions: _,
      solvers: _,
      hints: _,
      judgments: _,
      openings: _,
      hands: _,
      threads: _,
      messages: _,
    } = after

    change = rules.Change { before, after, user_id: tx.user_id, role: tx.role }

    naming = tx.keeps_rule("only a leader sets someone else's name", change.names_are_own())
    proved require naming

    leading = tx.keeps_rule("the leaders are listed by role", change.leaders_match(tx.members))
    proved require leading

    // A proof doesn't know which roles a change has set, so this one is only guarded.
    tx.guard_rule("a new role is listed", change.new_roles_are_listed(tx.members))

    posting = tx.keeps_rule("only a leader changes puzzles", change.puzzles_are_by_leaders())
    proved require posting

    deleting = tx.keeps_rule("a puzzle in use isn't deleted", change.used_puzzles_are_kept())
    proved require deleting

    numbering = tx.keeps_rule("a puzzle's number is never used again", change.numbers_are_new())
    proved require numbering

    own_work = tx.keeps_rule("only you write your solution", change.solutions_are_own())
    proved require own_work

    sending = tx.keeps_rule("only the stuck send solutions", change.senders_are_stuck())
    proved require sending

    marking = tx.keeps_rule("only a leader marks, and not their own", change.marks_are_by_leaders())
    proved require marking

    final_marks = tx.keeps_rule("a marked solution never changes", change.marks_are_final())
    proved require final_marks

    solving = tx.keeps_rule("only a correct mark makes a solver", change.solvers_were_marked())
    proved require solving

    writing = tx.keeps_rule("only solvers write hints", change.hints_are_by_solvers())
    proved require writing

    hint_limit = tx.keeps_rule("nobody writes too many hints", change.hints_are_within_limit())
    proved require hint_limit

    ages = tx.keeps_rule("a newer hint has a greater id", change.new_hints_sort_last())
    proved require ages

    hint_edits = tx.keeps_rule("a hint stays its author's", change.hints_stay_their_authors())
    proved require hint_edits

    wording = tx.keeps_rule("a hint in use keeps its words", change.used_hints_keep_their_words())
    proved require wording

    withdrawing = tx.keeps_rule("a withdrawn hint never changes", change.withdrawals_are_final())
    proved require withdrawing

    decoys = tx.keeps_rule("a withdrawal drops its author's says", change.decoys_leave_no_trace())
    proved require decoys

    judging =
      tx.keeps_rule("only solvers judge, each for themselves", change.judgments_are_by_solvers())
    proved require judging

    pairs = tx.keeps_rule("a judge has one say on each pair", change.judgments_are_of_pairs())
    proved require pairs

    comparable = tx.keeps_rule("a withdrawn hint isn't judged", change.judged_hints_are_on_ladder())
    proved require comparable

    keeping = tx.keeps_rule("an opened hint stays opened", change.openings_are_kept())
    proved require keeping

    opening =
      tx.keeps_rule("you open only your gentlest unopened hint", change.openings_are_gentlest())
    proved require opening

    stuck = tx.keeps_rule("no solver or leader opens a hint", change.openings_are_by_the_stuck())
    proved require stuck

    turns = tx.keeps_rule("hints are opened one at a time", change.openings_are_single())
    proved require turns

    raising = tx.keeps_rule("you raise your hand at a dead end", change.hands_are_needed(tx.now))
    proved require raising

    hand_limit = tx.keeps_rule("nobody has too many hands up", change.hands_are_within_limit())
    proved require hand_limit

    hand_edits = tx.keeps_rule("a hand stays its member's", change.hands_stay_their_members())
    proved require hand_edits

    helping = tx.keeps_rule("opening a hint lowers a hand", change.openings_lower_hands())
    proved require helping

    asking = tx.keeps_rule("only an opener and the author talk", change.talk_is_between_the_two())
    proved require asking

    flooding =
      tx.keeps_rule("nobody sends too many messages", change.messages_are_within_limits(tx.now))
    proved require flooding

    listing = tx.keeps_rule("a thread names its hint's author", change.threads_name_the_author())
    proved require listing
  }

  // These are true of all the rows. So they're also tested at a start, if another build may have
  // saved those.
  fn invariants(before: State, after: State, edit checks: saved_state.Checks) {
    waiting = checks.keeps_rule("one solution waits at a time", rules.one_waits(before, after))
    proved require waiting

    solved =
      checks.keeps_rule("a correct mark makes a solver", rules.correct_marks_solve(before, after))
    proved require solved

    hands = checks.keeps_rule("only the stuck have a hand up", rules.hands_are_stuck(before, after))
    proved require hands
  }
}
