// Each account has one role, which is saved as its rank (`user.role`). A higher rank doesn't
// include a lower one. access.stet says what each may do.

// The gap in the ranks is for roles that are added later, since a saved rank can't change its
// meaning.
pub table Role | rank: Int | title: Str {
  production   | 0         | "Production"
  engineer     | 1         | "Engineer"
  reviewer     | 2         | "Quality reviewer"
  admin        | 5         | "Admin"
}

pub fn with_rank(rank: Int) -> Role {
  Role.all.first_where(role => role.rank == rank) else panic("only a role's rank is ever saved")
}
