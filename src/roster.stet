// Who is singing this year.
import calls
import server/backend { Staff, Tx }
import ./state { State }

export mutation set_singing(_: Staff, edit db: State, edit tx: Tx, id: Text, is_singing: Bool) {
  member = tx.members.get(id) else fail calls.not_found("That person isn't in the group any more.")
  if not is_singing { return leave(edit db, id) }
  if member.disabled {
    fail calls.invalid("Their account is disabled. Enable it under People first.")
  }

  db.roster.put(id, ())
}

// She gives up her parts too, so that no song is called ready on the strength of someone who's
// gone.
pub fn leave(edit db: State, singer_id: Str) {
  for key in db.assignments.all_with_key(it => it.singer, singer_id).keys() {
    db.assignments.remove(key)
  }

  db.roster.remove(singer_id)
}
