// A member sends the leaders a solution, and can revise it until it's marked.
import calls { Edit }
import server/backend { Tx, User }
import server/private_rows { Private }
import ./access { SolutionText }
import ./access_spec { is_stuck }
import ./account
import ./rows { Solution, Verdict, Work }
import ./state { State }

pub data ShownMark { verdict: Verdict, comment: Text, marker: Text }
pub data ShownSolution { key attempt: Int, work: Work, sent_at: Moment, mark: ShownMark? }

// The first attempt comes first.
export query mine(user: User, db: State, puzzle_id: Text) -> List<ShownSolution> {
  attempts(db, user, puzzle_id, user.id)
}

pub fn attempts(db: State, user: User, puzzle_id: Str, member_id: Str) -> List<ShownSolution> {
  db.solutions.all().under((puzzle_id, member_id)).to_list().map(((key, solution)) => {
    SolutionText { work, comment } = access.solution_text(db, user, key)
    ShownSolution {
      attempt: key.2,
      work,
      sent_at: solution.sent_at,
      mark: solution.mark.map(mark => ShownMark {
        verdict: mark.verdict,
        comment,
        marker: account.name_of(db, mark.marked_by),
      }),
    }
  })
}

export mutation send(edit db: State, edit tx: Tx, puzzle_id: Text, work: Work) {
  spec member_id = (old tx).user_id
  spec are_all_marked = every attempt: Int {
    if (old db).solutions.row((puzzle_id, member_id, attempt)) is some(sent) {
      sent.mark is not none
    }
  }

  claim succeeds == (is_stuck(old db, old tx, puzzle_id) and are_all_marked)
  claim if succeeds {
    key = (puzzle_id, member_id, (old db).solutions.count_under((puzzle_id, member_id)) + 1)
    db.solutions.row(key) is some(sent)
      and sent.work == Private(member_id, old work)
      and sent.mark is none
      and db.solutions.differs_only_at((old db).solutions, key)
  }

  access.check_still_solving(db, tx, puzzle_id)
  if db.has_waiting(puzzle_id, tx.user_id) {
    fail calls.invalid("Your last solution is still waiting to be marked. You can revise that one.")
  }

  attempt = db.attempt_count(puzzle_id, tx.user_id) + 1
  solution = Solution { work: Private(tx.user_id, work), sent_at: tx.now }
  db.solutions.insert((puzzle_id, tx.user_id, attempt), solution)
}

export mutation revise(
  user: User,
  edit db: State,
  puzzle_id: Text,
  attempt: Int,
  change: Edit<Work>,
) -> Work {
  var saved = access.own_solution(db, user, puzzle_id, attempt)
  if saved.mark is not none {
    fail calls.invalid("This solution has been marked, so it can't be changed any more.")
  }

  key = (puzzle_id, user.id, attempt)
  work = change.over(access.solution_text(db, user, key).work)
  saved.work = Private(user.id, work)
  db.solutions.put(key, saved)
  work
}
