// Who sings which part.
import calls { Seen }
import server/backend { User }
import ../share/arrangement { Arrangement, PartId }
import ./access
import ./state { State }

// Puts a singer on a part, or takes her out of the song if `to` is none. `from` is the part that
// the director saw her on, so that an old screen can't quietly empty another.
export mutation place(
  user: User,
  edit db: State,
  id: Text,
  singer_id: Text,
  from: Seen<PartId?>,
  to: PartId?,
) {
  song = access.song(db, user, id, :cast)
  if not db.roster.has(singer_id) { fail calls.invalid("That person isn't singing this year.") }
  from.check_unchanged(
    db.assignments.get((id, singer_id)),
    message: "That singer's part has just been changed. Have another look, and try again.",
  )

  part_id = to else return db.assignments.remove((id, singer_id))
  if not song.arrangement.has_part(part_id) {
    fail calls.invalid("That part has been removed from the song.")
  }

  db.assignments.put((id, singer_id), part_id)
}

// Call this after correcting or deleting a song.
pub fn release_removed_parts(edit db: State, song_id: Str) {
  for key in db.assignments.all().under(song_id).keys() {
    if db.assignments.get(key) is some(part_id) and not db.has_part(key.0, part_id) {
      db.assignments.remove(key)
    }
  }
}
