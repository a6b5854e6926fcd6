// Each account has one role, which is saved as its rank (`user.role`). A role may do all that the
// lower ones may. An export that takes `Staff` in place of `User` refuses all but directors.

pub table Role | label: Str {
  singer       | "Singer"
  arranger     | "Arranger"
  director     | "Director"
}

// The gaps are for roles that are added later, since a saved rank can't change its meaning.
pub table Role.rank(self) -> Int {
  :singer   => 0
  :arranger => 2
  :director => 5
}

pub fn with_rank(rank: Int) -> Role {
  Role.all.filter(role => role.rank() <= rank).max_by(role => role.rank()) else :singer
}
