// Each account has one role, which is saved as its rank (`user.role`). An export that takes `Staff`
// in place of `User` refuses anyone whose rank is below the lawyer's.
import calls

pub type Role = negotiator | lawyer | admin

// These numbers are saved with the accounts, so none can change its meaning.
pub table Role.rank(self) -> Int {
  :negotiator => 0
  :lawyer     => 1
  :admin      => 5
}

pub fn with_rank(rank: Int) -> Role {
  claim every role: Role {
    if role.rank() == rank { result == role }
  }

  Role.all.filter(role => role.rank() <= rank).max_by(role => role.rank()) else :negotiator
}

pub fn check_at_least(rank: Int, least: Role) {
  if rank < least.rank() { fail calls.forbidden("You aren't allowed to do that.") }
}
