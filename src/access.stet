// Who may see and do what. Queries and mutations get their rows from these functions, and don't
// test the user themselves.
import server/backend { User }
import server/private_rows
import ../share/roles { Role }
import ./state { State, Voice }

pub fn may_arrange(user: User) -> Bool { user.role >= Role.arranger.rank() }
pub fn may_direct(user: User) -> Bool { user.role >= Role.director.rank() }

// Returns none if the singer has given no range, or if `user` may not see it.
pub fn voice(db: State, user: User, singer_id: Str) -> Voice? {
  claim if result is not none { singer_id == user.id }

  if singer_id != user.id { return none }
  stored = try db.voices.get(singer_id)
  stored.read(private_rows.read_as(singer_id))
}
