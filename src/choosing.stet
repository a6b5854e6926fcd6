// Where a director chooses the key that a song is sung in.
import calls { Seen }
import server/backend { User }
import ../share/fit { Section, Shift }
import ../share/key_choice { KeyChoice }
import ../share/roles { Role }
import ./access
import ./book
import ./book_spec { is_ready_at, is_verdict, saved_choice }
import ./state { Song, State }

// Chooses a shift, or goes back to the suggestion if `shift` is none.
export mutation set_key(
  user: User,
  edit db: State,
  id: Text,
  seen: Seen<KeyChoice>,
  shift: Shift?,
) {
  claim if (old db).is_valid() {
    succeeds
      == (user.role >= Role.director.rank()
        and (old db).songs.row(id)?.key_choice == seen.value
        and if shift is some(wanted) { is_ready_at(old db, id, wanted) })
  }

  // The group is then told that key, and a screen from before a change can't pass for a fresh one.
  claim if succeeds { saved_choice(db, id) == shift }
  claim if succeeds and (old db).is_valid() and shift is not none {
    is_verdict(db, id, :ready, shift)
  }

  claim if succeeds and shift != seen.value.shift {
    db.songs.row(id) is some(song) and song.key_choice.revision > seen.value.revision
  }

  // Nothing else changes, in this song or anywhere else.
  claim identical(db, State { ..old db, songs: db.songs })
  claim db.songs.differs_only_at((old db).songs, id)
  claim if (old db).songs.row(id) is some(was) {
    db.songs.row(id) is some(song) and song == Song { ..was, key_choice: song.key_choice }
  }

  saved = access.song(db, user, id, :choose_key)
  seen.check_unchanged(
    saved.key_choice,
    message: "This song's key has just been changed, so nothing was saved. Have another look.",
  )
  if shift is some(wanted) {
    check_can_be_sung(book.sections_of(db, user, id, saved.arrangement), wanted)
  }

  key_choice = saved.key_choice.after_choosing(shift)
  if key_choice != saved.key_choice { db.songs.put(id, Song { ..saved, key_choice }) }
}

fn check_can_be_sung(sections: [Section], shift: Shift) {
  if fit.status(sections) is not :ready {
    fail calls.invalid("A key can only be chosen for a song that's ready.")
  }

  if not fit.song_window(sections).has(shift) {
    fail calls.invalid("That key would put someone out of range.")
  }
}
