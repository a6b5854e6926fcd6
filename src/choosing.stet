// Where a director chooses the key that a song is sung in.
import calls { Seen }
import server/backend { User }
import ../share/fit { Section, Shift }
import ../share/key_choice { KeyChoice }
import ./access
import ./book
import ./state { Song, State }

// Chooses a shift, or goes back to the suggestion if `shift` is none.
export mutation set_key(
  user: User,
  edit db: State,
  id: Text,
  seen: Seen<KeyChoice>,
  shift: Shift?,
) {
  saved = access.song(db, user, id, :choose_key)
  seen.check_unchanged(
    saved.key_choice,
    message: "This song's key has just been changed, so nothing was saved. Have another look.",
  )
  if shift is some(wanted) {
    check_can_be_sung(book.sections_of(db, user, id, saved.arrangement), wanted)
  }

  if shift == saved.key_choice.shift { return }
  db.songs.put(id, Song {
    ..saved,
    key_choice: KeyChoice { shift, revision: saved.key_choice.revision + 1 },
  })
}

fn check_can_be_sung(sections: [Section], shift: Shift) {
  if fit.status(sections) is not :ready {
    fail calls.invalid("A key can only be chosen for a song that's ready.")
  }

  if not fit.song_window(sections).has(shift) {
    fail calls.invalid("That key would put someone out of range.")
  }
}
