// Each account has one role, which is saved as its rank (`user.role`). An export that takes `Staff`
// in place of `User` refuses anyone but an engineer.
import server/backend { Staff }

pub type Role = customer | engineer

// The gap leaves room for other roles, since a saved rank can't change its meaning.
pub table Role.rank(self) -> Int {
  :customer => 0
  :engineer => 5
}

pub fn with_rank(rank: Int) -> Role {
  if rank >= Role.engineer.rank() { :engineer } else { :customer }
}

// This is for claims. The code that they check makes its own comparison.
pub spec fn is_engineer(staff: Staff) -> Bool { staff.role >= Role.engineer.rank() }
