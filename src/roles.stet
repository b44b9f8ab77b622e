// Each account has one role, which is saved as its rank (`user.role`).

pub type Role = viewer | staff | manager

// The gap is for roles that are added later, since a saved rank can't change its meaning.
pub table Role.rank(self) -> Int {
  :viewer  => 0
  :staff   => 1
  :manager => 5
}

// Every rule goes by these ranks, so it would still be proved if two of them were the same.
claim Role.viewer.rank() < Role.staff.rank() < Role.manager.rank()

pub fn with_rank(rank: Int) -> Role {
  Role.all.filter(role => role.rank() <= rank).max_by(role => role.rank()) else :viewer
}
