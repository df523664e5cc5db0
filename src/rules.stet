// What each rule in `State.rules` means. Each looks only at the rows that a change has touched.
import ./roles
import ./state { State }

pub data Change { before: read State, after: read State, user_id: Text, role: Int }

fn Change.is_by_leader(self) -> Bool { roles.is_leader(@role) }

pub fn Change.names_are_own(self) -> Bool {
  @is_by_leader() or @after.names.all_changes(@before.names, (id, _, _) => id == @user_id)
}

pub fn Change.puzzles_are_by_leaders(self) -> Bool {
  @is_by_leader() or @after.puzzles.all_changes(@before.puzzles, (_, _, _) => false)
}

// ## Solutions

pub fn Change.solutions_are_own(self) -> Bool {
  @after.solutions.all_changes(@before.solutions, (key, earlier, later) => {
    (_, member_id, _) = key
    earlier?.work == later?.work or (member_id == @user_id and later?.work.owner == @user_id)
  })
}
