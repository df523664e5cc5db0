// Shows a leader how each member is getting on with a puzzle.
import fields
import server/backend { Staff }
import ./access
import ./roles
import ./rows { Standing }
import ./state { database, State }

pub data MemberProgress {
  id: Text,
  name: Text,
  standing: Standing,
  attempts: Int,
  hints_opened: Int,
  hints_written: Int,
  pairs_judged: Int,
}

pub MemberProgress is fields.Fields

// Leaves out leaders, and anyone who is only invited or has been disabled.
export query members(_leader: Staff, puzzle_id: Text) -> List<MemberProgress> {
  (db, accounts) = (database.state(), database.members())
  _ = access.puzzle(db, puzzle_id)
  active = db.names.all().to_list().filter(((id, _)) => {
    accounts.get(id) is some(it) and not (it.invited or it.disabled or roles.is_leader(it.role))
  })

  active.map(((id, name)) => progress_of(db, puzzle_id, id, name))
}

fn progress_of(db: State, puzzle_id: Str, id: Str, name: Str) -> MemberProgress {
  hints = db.hints.all_with_key(it => it.puzzle, puzzle_id).values()
  MemberProgress {
    id,
    name,
    standing: db.standing(puzzle_id, id),
    attempts: db.attempt_count(puzzle_id, id),
    hints_opened: db.opened_ids(puzzle_id, id).size,
    hints_written: hints.count(hint => hint.author_id == id and not hint.is_withdrawn),
    pairs_judged: db.judgments.count_under((puzzle_id, id)),
  }
}
