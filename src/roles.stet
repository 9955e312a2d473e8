// Each account has one role, which is saved as its rank (`user.role`). A higher role includes the
// lower ones. The gaps are for roles that are added later, since a saved rank can't change its
// meaning.
pub type Role = manager | security | admin

pub table Role.rank(self) -> Int {
  :manager  => 0
  :security => 2
  :admin    => 5
}

// The rules go by these ranks too, so they wouldn't notice a slip in one. A new member's is 0.
claim 0 == Role.manager.rank() and Role.manager.rank() < Role.security.rank() < Role.admin.rank()

pub fn with_rank(rank: Int) -> Role {
  Role.all.filter(role => role.rank() <= rank).max_by(role => role.rank()) else :manager
}
