// Each account has one role, which is saved as its rank (`user.role`). An export that takes `Staff`
// in place of `User` refuses everyone but the office.

// Being a child's guardian isn't a matter of rank, so a teacher can be one too. The role `guardian`
// is for an account that has no job at the school.
pub table Role | label: Str {
  guardian     | "Guardian"
  teacher      | "Teacher"
  office       | "Office"
}

// The gap is for roles that are added later, since a saved rank can't change its meaning.
pub table Role.rank(self) -> Int {
  :guardian => 0
  :teacher  => 1
  :office   => 5
}

pub fn with_rank(rank: Int) -> Role {
  Role.all.filter(role => role.rank() <= rank).max_by(role => role.rank()) else :guardian
}
