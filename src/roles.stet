// Each account has one role, which is saved as its rank (`user.role`). An export that takes `Staff`
// in place of `User` refuses anyone but a master.

pub type Role = apprentice | master

// The gap is for roles that are added later, since a saved rank can't change its meaning.
pub table Role.rank(self) -> Int {
  :apprentice => 0
  :master     => 5
}

// Every rule about the master goes by rank, and would say nothing if an apprentice had his.
claim Role.apprentice.rank() < Role.master.rank()

pub fn with_rank(rank: Int) -> Role {
  if rank >= Role.master.rank() { :master } else { :apprentice }
}
