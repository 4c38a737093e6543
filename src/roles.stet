// Each account has one role, which is saved as its rank (`user.role`). An export that takes `Staff`
// in place of `User` is only for coordinators.

// A contact works for a venue, and doesn't belong to the cooperative. A coordinator is a member
// too.
pub type Role = contact | member | coordinator

// The gap is for roles that are added later, since a saved rank can't change its meaning.
pub table Role.rank(self) -> Int {
  :contact     => 0
  :member      => 1
  :coordinator => 5
}

pub fn with_rank(rank: Int) -> Role {
  Role.all.filter(role => role.rank() <= rank).max_by(role => role.rank()) else :contact
}

pub fn is_member(rank: Int) -> Bool { rank >= Role.member.rank() }

claim every role: Role { is_member(role.rank()) == (role is not :contact) }
