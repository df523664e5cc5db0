// What each rule in `State.rules` and `State.invariants` means. Each looks only at the rows that a
// change has touched.
import server/members { Members }
import ../share/limits
import ./keys { SolutionKey, ThreadKey }
import ./roles
import ./rows { Judgment, Solution }
import ./saved_ladder { is_gentlest_unopened }
import ./state { State }

pub data Change { before: read State, after: read State, user_id: Text, role: Int }

fn Change.is_by_leader(self) -> Bool { roles.is_leader(@role) }

pub fn Change.names_are_own(self) -> Bool {
  @is_by_leader() or @after.names.all_changes(@before.names, (id, _, _) => id == @user_id)
}

pub fn Change.new_roles_are_listed(self, accounts: Members) -> Bool {
  accounts.new_roles().all(it => @is_listed_by_role(accounts, it.id))
}

pub fn Change.leaders_match(self, accounts: Members) -> Bool {
  @after.leaders.all_changes(@before.leaders, (id, _, _) => @is_listed_by_role(accounts, id))
}

fn Change.is_listed_by_role(self, accounts: Members, id: Str) -> Bool {
  @after.leaders.has(id) == roles.is_leaders_account(accounts, id)
}

pub fn Change.puzzles_are_by_leaders(self) -> Bool {
  @is_by_leader() or @after.puzzles.all_changes(@before.puzzles, (_, _, _) => false)
}

pub fn Change.used_puzzles_are_kept(self) -> Bool {
  @after.puzzles.all_changes(@before.puzzles, (id, _, later) => {
    later is not none
      or (@after.solutions.count_under(id) == 0 and @after.hints.count_by(it => it.puzzle, id) == 0)
  })
}

pub fn Change.numbers_are_new(self) -> Bool {
  (last_before, last_after) = (@before.last_puzzle_number, @after.last_puzzle_number)
  last_before <= last_after
    and @after.puzzles.all_new_values(
      @before.puzzles,
      puzzle => puzzle.number,
      number => last_before < number <= last_after,
    )
}

// ## Solutions

pub fn Change.solutions_are_own(self) -> Bool {
  @after.solutions.all_changes(@before.solutions, (key, earlier, later) => {
    (_, member_id, _) = key
    earlier?.work == later?.work or (member_id == @user_id and later?.work.owner == @user_id)
  })
}

pub fn Change.senders_are_stuck(self) -> Bool {
  @after.solutions.all_changes(@before.solutions, (key, earlier, _) => {
    (puzzle_id, _, _) = key
    earlier is not none or (@before.puzzles.has(puzzle_id) and not @is_by_solver(puzzle_id))
  })
}

// When a solution begins to wait, every other that its sender has sent for that puzzle is marked.
pub fn one_waits(before: State, after: State) -> Bool {
  after.solutions.all_changes(before.solutions, (key, earlier, later) => {
    is_waiting(earlier) or not is_waiting(later) or others_are_marked(after, key)
  })
}

fn others_are_marked(db: State, key: SolutionKey) -> Bool {
  claim result == every attempt: Int {
    attempt == key.2 or not is_waiting(db.solutions.row((key.0, key.1, attempt)))
  }

  attempts = db.solutions.all().under((key.0, key.1)).to_list()
  prove every (other_key, other) in attempts {
    db.solutions.row((key.0, key.1, other_key.2)) == other
  }

  attempts.all(((other_key, other)) => other_key == key or other.mark is not none)
}

fn is_waiting(solution: Solution?) -> Bool { solution is some(sent) and sent.mark is none }

pub fn Change.marks_are_by_leaders(self) -> Bool {
  @after.solutions.all_changes(@before.solutions, (key, _, later) => {
    (_, member_id, _) = key
    mark = later?.mark else return true
    @is_by_leader()
      and member_id != @user_id
      and mark.marked_by == @user_id
      and mark.comment.owner == member_id
  })
}

pub fn Change.marks_are_final(self) -> Bool {
  @after.solutions.all_old_rows(@before.solutions, solution => solution.mark is none)
}

// This only has to look at new marks, since a solver's row is never removed.
pub fn correct_marks_solve(before: State, after: State) -> Bool {
  after.solutions.all_changes(before.solutions, (key, _, later) => {
    (puzzle_id, member_id, attempt) = key
    later?.mark?.verdict != :correct or after.solvers.get((puzzle_id, member_id)) == attempt
  })
}

// A solver's row is never edited or removed, so a puzzle stays solved.
pub fn Change.solvers_were_marked(self) -> Bool {
  @after.solvers.all_changes(@before.solvers, (key, earlier, later) => {
    (puzzle_id, member_id) = key
    earlier is none
      and later is some(attempt)
      and @after.solutions.get((puzzle_id, member_id, attempt))?.mark?.verdict == :correct
  })
}

// ## Hints

fn Change.is_by_solver(self, puzzle_id: Str) -> Bool {
  @is_by_leader() or @before.solvers.has((puzzle_id, @user_id))
}

pub fn Change.hints_are_by_solvers(self) -> Bool {
  @after.hints.all_new_values(
    @before.hints,
    hint => (hint.puzzle_id, hint.author_id),
    ((puzzle_id, author_id)) => {
      author_id == @user_id and @before.puzzles.has(puzzle_id) and @is_by_solver(puzzle_id)
    },
  )
}

// Only a new hint is tested, so someone who was already over the limit can still reword or
// withdraw.
pub fn Change.hints_are_within_limit(self) -> Bool {
  @after.hints.all_new_values(
    @before.hints,
    hint => (hint.puzzle_id, hint.author_id),
    ((puzzle_id, author_id)) => @after.written_count(puzzle_id, author_id) <= limits.most_hints,
  )
}

// The ladder breaks a tie by id, so this is what gives it to the older hint.
pub fn Change.new_hints_sort_last(self) -> Bool {
  @after.hints.all_changes(@before.hints, (id, earlier, later) => {
    (none, some(hint)) = (earlier, later) else return true
    @before.hint_ids(hint.puzzle_id).all(older_id => older_id < id)
  })
}

// A hint is never removed or handed on. All that anyone else can do to it is a leader's withdrawal.
pub fn Change.hints_stay_their_authors(self) -> Bool {
  @after.hints.all_changes(@before.hints, (_, earlier, later) => {
    was = earlier else return true
    now = later else return false
    (now.puzzle_id, now.author_id) == (was.puzzle_id, was.author_id)
      and (was.author_id == @user_id or (@is_by_leader() and now.text == was.text))
  })
}

pub fn Change.used_hints_keep_their_words(self) -> Bool {
  @after.hints.all_changes(@before.hints, (id, earlier, later) => {
    earlier is none
      or earlier?.text == later?.text
      or (@before.rung(id).comparisons() == 0 and @after.openings.count_under(id) == 0)
  })
}

pub fn Change.withdrawals_are_final(self) -> Bool {
  @after.hints.all_old_rows(@before.hints, hint => not hint.is_withdrawn)
}

// ## Judgments

pub fn Change.decoys_leave_no_trace(self) -> Bool {
  @after.hints.all_changes(@before.hints, (id, _, later) => {
    hint = later else return true
    not hint.is_withdrawn or keys.judgments_of(@after.judgments, id, hint.author_id).is_empty()
  })
}

// A judgment also goes when its judge's own hint in it is withdrawn, whoever does that.
pub fn Change.judgments_are_by_solvers(self) -> Bool {
  @after.judgments.all_changes(@before.judgments, (key, earlier, later) => {
    (puzzle_id, judge_id, _, _) = key
    if judge_id == @user_id and @is_by_solver(puzzle_id) { return true }
    (some(was), none) = (earlier, later) else return false
    @withdraws(was.gave_more, judge_id) or @withdraws(was.gave_less, judge_id)
  })
}

fn Change.withdraws(self, hint_id: Str, author_id: Str) -> Bool {
  was = @before.hints.get(hint_id) else return false
  was.author_id == author_id
    and not was.is_withdrawn
    and @after.hints.get(hint_id)?.is_withdrawn == true
}

// A judgment is about the two hints in its key, which are that puzzle's and are in order.
pub fn Change.judgments_are_of_pairs(self) -> Bool {
  @after.judgments.all_changes(@before.judgments, (key, _, later) => {
    (puzzle_id, _, older, newer) = key
    Judgment { gave_more, gave_less } = later else return true
    older < newer
      and ((gave_more, gave_less) == (older, newer) or (gave_more, gave_less) == (newer, older))
      and @after.hints.get(older)?.puzzle_id == puzzle_id
      and @after.hints.get(newer)?.puzzle_id == puzzle_id
  })
}

// A judgment of a hint that has since been withdrawn can still be taken back.
pub fn Change.judged_hints_are_on_ladder(self) -> Bool {
  @after.judgments.all_changes(@before.judgments, (_, _, later) => {
    Judgment { gave_more, gave_less } = later else return true
    @before.hints.get(gave_more)?.is_withdrawn == false
      and @before.hints.get(gave_less)?.is_withdrawn == false
  })
}

// ## Openings

pub fn Change.openings_are_by_the_stuck(self) -> Bool {
  @after.openings.all_changes(@before.openings, (key, _, _) => {
    (hint_id, _) = key
    @before.hints.get(hint_id) is some(hint) and not @is_by_solver(hint.puzzle_id)
  })
}

pub fn Change.openings_are_single(self) -> Bool {
  @after.openings.size() <= @before.openings.size() + 1
}

pub fn Change.openings_are_gentlest(self) -> Bool {
  @after.openings.all_changes(@before.openings, (key, _, _) => {
    (hint_id, member_id) = key
    hint = @before.hints.get(hint_id) else return false
    member_id == @user_id and @is_next(hint.puzzle_id, hint_id)
  })
}

fn Change.is_next(self, puzzle_id: Str, hint_id: Str) -> Bool {
  // The mutation calls `next_hint` too, so this says what the rule means without it.
  claim result == is_gentlest_unopened(@before, puzzle_id, @user_id, hint_id)

  @before.next_hint(puzzle_id, @user_id)?.id == hint_id
}

pub fn Change.openings_are_kept(self) -> Bool {
  @after.openings.all_old_rows(@before.openings, _ => false)
}

// ## Raised hands

pub fn Change.hands_are_needed(self, now: Moment) -> Bool {
  @after.hands.all_changes(@before.hands, (key, earlier, later) => {
    (none, some(hand)) = (earlier, later) else return true
    (puzzle_id, member_id) = key
    member_id == @user_id
      and hand.raised_at == now
      and not @is_by_solver(puzzle_id)
      and not (@before.next_hint(puzzle_id, member_id) is some(next) and next.comparisons() > 0)
  })
}

pub fn Change.hands_are_within_limit(self) -> Bool {
  @after.hands.all_changes(@before.hands, (key, earlier, _) => {
    earlier is not none or @after.hand_count(key.1) <= limits.most_hands
  })
}

// Its member may reword a hand or lower it, a leader may lower it, and a leader's own may always
// go. Its age never changes.
pub fn Change.hands_stay_their_members(self) -> Bool {
  @after.hands.all_changes(@before.hands, (key, earlier, later) => {
    is_own = key.1 == @user_id
    was = earlier else return true
    now = later else return is_own or @is_by_leader() or @after.leaders.has(key.1)
    is_own and (now.raised_at, now.turn) == (was.raised_at, was.turn)
  })
}

pub fn Change.openings_lower_hands(self) -> Bool {
  @after.openings.all_changes(@before.openings, (key, _, _) => {
    (hint_id, member_id) = key
    @before.hints.get(hint_id) is some(hint) and not @after.hands.has((hint.puzzle_id, member_id))
  })
}

// A hand is raised by someone who is stuck, and goes when they stop being so, or with its puzzle.
pub fn hands_are_stuck(before: State, after: State) -> Bool {
  after.hands.all_changes(before.hands, (key, earlier, _) => {
    earlier is not none
      or (after.puzzles.has(key.0) and not after.solvers.has(key) and not after.leaders.has(key.1))
  })
    and after.solvers.all_changes(before.solvers, (key, _, _) => not after.hands.has(key))
    and after.leaders.all_changes(before.leaders, (id, _, later) => {
      later is none or after.hand_count(id) == 0
    })
    and after.puzzles.all_changes(before.puzzles, (id, _, later) => {
      later is not none or after.hands.count_under(id) == 0
    })
}

// ## Questions

// The author can only speak in a thread that the asker has started. No message is ever changed.
pub fn Change.talk_is_between_the_two(self) -> Bool {
  @after.threads.all_changes(@before.threads, (key, _, _) => @may_speak(key))
    and @after.messages.all_changes(@before.messages, (key, earlier, later) => {
      (hint_id, asker_id, _) = key
      earlier is none and later?.sender_id == @user_id and @may_speak((hint_id, asker_id))
    })
}

// Messages are added one at a time, and each needs room. Only a new one is tested, so a
// conversation that was already too long can still be read.
pub fn Change.messages_are_within_limits(self, now: Moment) -> Bool {
  @after.messages.size() <= @before.messages.size() + 1
    and @after.messages.all_changes(@before.messages, (key, _, later) => {
      message = later else return true
      message.sent_at == now
        and @before.daily_count(message.sender_id, now) < limits.most_daily_messages
        and @before.messages.count_under((key.0, key.1)) < limits.longest_conversation
    })
}

// Whoever a thread names as the author finds it in their list of conversations.
pub fn Change.threads_name_the_author(self) -> Bool {
  @after.threads.all_changes(@before.threads, (key, earlier, later) => {
    (hint_id, _) = key
    thread = later else return false
    thread.author_id == earlier?.author_id
      or thread.author_id == @before.hints.get(hint_id)?.author_id
  })
}

fn Change.may_speak(self, key: ThreadKey) -> Bool {
  (hint_id, asker_id) = key
  is_author = @before.hints.get(hint_id)?.author_id == @user_id
  @before.openings.has(key) and (asker_id == @user_id or (is_author and @before.threads.has(key)))
}
