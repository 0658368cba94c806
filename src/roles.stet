// Each account has one role, which is saved as its rank (`user.role`). An export that takes `Staff`
// in place of `User` is only for trainers.

pub type Role = client | trainer

// The gap is for roles that are added later, since a saved rank can't change its meaning.
pub table Role.rank(self) -> Int {
  :client  => 0
  :trainer => 5
}

pub fn with_rank(rank: Int) -> Role {
  if rank >= Role.trainer.rank() { :trainer } else { :client }
}
