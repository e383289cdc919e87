// Each account has one role, which is saved as its rank (`user.role`). An export that takes `Staff`
// in place of `User` refuses anyone but a keeper.

pub type Role = member | keeper

// The gap is for roles that are added later, since a saved rank can't change its meaning.
pub table Role.rank(self) -> Int {
  :member => 0
  :keeper => 5
}

pub fn is_keeper(rank: Int) -> Bool { rank >= Role.keeper.rank() }

pub fn with_rank(rank: Int) -> Role {
  if is_keeper(rank) { :keeper } else { :member }
}
