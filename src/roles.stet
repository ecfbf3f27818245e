// Each account has one role, which is saved as its rank (`user.role`). A higher rank doesn't
// include a lower one, so access.stet lists what each may do.

// The gaps are for roles that are added later, since a saved rank can't change its meaning.
pub table Role | rank: Int | title: Str {
  viewer       | 0         | "Viewer"
  manager      | 1         | "Account manager"
  director     | 3         | "Commercial director"
  admin        | 5         | "Admin"
}

pub table with_rank(rank: Int) -> Role {
  1    => :manager
  3    => :director
  5    => :admin
  else => :viewer
}

claim every role: Role { with_rank(role.rank) == role }
