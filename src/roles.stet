// Each account has one role, which is saved as its rank (`user.role`). An export that takes `Staff`
// in place of `User` refuses anyone but a secretary.

pub type Role = volunteer | secretary

// The gap is for roles that are added later, since a saved rank can't change its meaning.
pub const secretary_rank = 5

pub table Role.rank(self) -> Int {
  :volunteer => 0
  :secretary => secretary_rank
}

pub fn with_rank(rank: Int) -> Role {
  if rank >= secretary_rank { :secretary } else { :volunteer }
}
