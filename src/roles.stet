// Each account has one role, which is saved as its rank (`user.role`). An admin is a leader who can
// also give roles. An export that takes `Staff` in place of `User` refuses anyone below a leader.
import calls
import server/members { Members }

pub type Role = member | leader | admin

// The gap is for roles that you add later, since a saved rank can't change its meaning.
pub table Role.rank(self) -> Int {
  :member => 0
  :leader => 1
  :admin  => 5
}

pub fn with_rank(rank: Int) -> Role {
  Role.all.filter(role => role.rank() <= rank).max_by(role => role.rank()) else :member
}

pub fn is_leader(rank: Int) -> Bool {
  // The rules and the code both call this, so only this claim would notice a mistake in it.
  claim every role: Role {
    if rank == role.rank() { result == (role is not :member) }
  }

  rank >= Role.leader.rank()
}

pub fn is_leaders_account(accounts: Members, user_id: Str) -> Bool {
  claim result == (accounts.get(user_id) is some(member) and member.role >= Role.leader.rank())

  accounts.get(user_id) is some(member) and is_leader(member.role)
}

pub fn check_at_least(rank: Int, least: Role) {
  if rank < least.rank() { fail calls.forbidden("You aren't allowed to do that.") }
}
