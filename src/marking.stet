// Leaders read the solutions that members have sent, and mark them.
import calls { Seen }
import server/backend { Staff, Tx, User }
import server/private_rows { Private }
import ./access
import ./account
import ./keys { SolutionKey }
import ./roles
import ./rows { Comment, Mark, Solution, Verdict, Work }
import ./solutions { ShownSolution }
import ./state { State }

pub data Entry {
  puzzle_id: Text,
  member_id: Text,
  attempt: Int,
  member: Text,
  title: Text,
  sent_at: Moment,
  verdict: Verdict?,
}

// The longest wait comes first in `waiting`, and the latest mark in `marked`.
pub data Queue { waiting: List<Entry>, marked: List<Entry> }

const marks_shown = 10

export query queue(_leader: Staff, db: State) -> Queue {
  waiting = db.solutions.all_by(it => it.waiting).to_list()
  marked = db.solutions.all_by(it => it.marked).reversed().limit(marks_shown).to_list()
  Queue {
    waiting: waiting.map(((key, solution)) => entry(db, key, solution)),
    marked: marked.map(((key, solution)) => entry(db, key, solution)),
  }
}

export query waiting_count(_leader: Staff, db: State) -> Int {
  db.solutions.all_by(it => it.waiting).count()
}

fn entry(db: State, key: SolutionKey, solution: Solution) -> Entry {
  (puzzle_id, member_id, attempt) = key
  Entry {
    puzzle_id,
    member_id,
    attempt,
    member: account.name_of(db, member_id),
    title: access.puzzle(db, puzzle_id).title,
    sent_at: solution.sent_at,
    verdict: solution.mark?.verdict,
  }
}

// All that one member has sent for one puzzle, with what's needed to mark it.
pub data Script {
  member: Text,
  title: Text,
  statement: Text,
  answer_key: Text,
  attempts: List<ShownSolution>,
  is_own: Bool,
}

export query script(leader: Staff, db: State, puzzle_id: Text, member_id: Text) -> Script {
  puzzle = access.puzzle(db, puzzle_id)
  attempts = solutions.attempts(db, User.of_staff(leader), puzzle_id, member_id)
  if attempts.is_empty() {
    fail calls.not_found("They haven't sent a solution to that puzzle.")
  }

  Script {
    member: account.name_of(db, member_id),
    title: puzzle.title,
    statement: puzzle.statement,
    answer_key: access.answer_key(leader, puzzle),
    attempts,
    is_own: member_id == leader.id,
  }
}

// A solution as the leader read it. If its author has revised it since, the mark is refused.
pub data Reading { puzzle_id: Text, member_id: Text, attempt: Int, work: Work }

export mutation mark(
  leader: Staff,
  edit db: State,
  edit tx: Tx,
  seen: Seen<Reading>,
  verdict: Verdict,
  comment: Comment,
) {
  // The verdict goes on the solution that the leader read, in the words that they read.
  spec read_key = (seen.value.puzzle_id, seen.value.member_id, seen.value.attempt)
  claim if leader.role >= roles.Role.leader.rank() {
    succeeds
      == (read_key.1 != (old tx).user_id
        and (old db).solutions.row(read_key) is some(sent)
        and sent.mark is none
        and access.holds(sent.work, seen.value.work))
  }

  claim if succeeds {
    db.solutions.row(read_key)?.mark is some(given)
      and given.verdict == verdict
      and given.comment == Private(read_key.1, old comment)
      and db.solutions.differs_only_at((old db).solutions, read_key)
  }

  Reading { puzzle_id, member_id, attempt, .. } = seen.value
  key = (puzzle_id, member_id, attempt)
  var saved = access.solution_to_mark(db, leader, tx, key)
  if saved.mark is some(earlier) {
    fail calls.invalid("{account.name_of(db, earlier.marked_by)} has already marked this solution.")
  }

  work = access.solution_text(db, User.of_staff(leader), key).work
  seen.check_unchanged(
    Reading { puzzle_id, member_id, attempt, work },
    message: "This solution was revised while you were reading it. Read it again before you mark it.",
  )

  saved.mark = Mark {
    verdict,
    comment: Private(member_id, comment),
    marked_by: tx.user_id,
    marked_at: tx.now,
  }

  db.solutions.put(key, saved)
  if verdict is :correct {
    db.solvers.insert((puzzle_id, member_id), attempt)
    db.hands.remove((puzzle_id, member_id))
  }
}
