// Who may see and do what. Queries and mutations get their rows from these functions, and don't
// test the user themselves.
import calls
import server/backend { User }
import server/private_rows
import ../share/roles { Role }
import ./state { Song, State, Voice }

pub fn may_arrange(user: User) -> Bool { user.role >= Role.arranger.rank() }
pub fn may_direct(user: User) -> Bool { user.role >= Role.director.rank() }

// Returns none if the singer has given no range, or if `user` may not see it.
pub fn voice(db: State, user: User, singer_id: Str) -> Voice? {
  claim if result is not none { singer_id == user.id or db.roster.has(singer_id) }

  if singer_id != user.id and not db.roster.has(singer_id) { return none }
  stored = try db.voices.get(singer_id)
  stored.read(private_rows.read_as(singer_id))
}

pub fn check_arranger(user: User) {
  if not may_arrange(user) {
    fail calls.forbidden("Only arrangers and directors can change the song book.")
  }
}

pub type SongAction = read | correct | delete | cast | choose_key

pub fn may_delete(user: User, saved: Song) -> Bool {
  may_direct(user) or (may_arrange(user) and saved.added_by == user.id)
}

// Returns the song if `user` may do `action` to it. Otherwise the page shows why they may not.
pub fn song(db: State, user: User, id: Str, action: SongAction) -> Song {
  if action is :cast and not may_direct(user) {
    fail calls.forbidden("Only a director can assign singers.")
  }

  if action is :choose_key and not may_direct(user) {
    fail calls.forbidden("Only a director can choose a song's key.")
  }

  if action is not :read { check_arranger(user) }
  saved = db.songs.get(id) else fail calls.not_found("That song isn't in the book any more.")
  if action is :delete and not may_delete(user, saved) {
    fail calls.forbidden("Only a director, or the arranger who added a song, can delete it.")
  }

  saved
}
