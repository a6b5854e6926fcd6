// What arrangers do to the song book.
import calls { Edit, Seen }
import server/backend { Tx, User }
import ../share/arrangement { Arrangement, Part, is_rewrite, rewrite_distance }
import ../share/fit { Shift }
import ../share/key_choice { KeyChoice }
import ./access
import ./casting
import ./naming
import ./state { Song, State }

export query to_correct(user: User, db: State, id: Text) -> Arrangement {
  access.song(db, user, id, :correct).arrangement
}

// Returns the new song's id.
export mutation add(user: User, edit db: State, edit tx: Tx, written: Arrangement) -> Text {
  access.check_arranger(user)
  check_part_names(written.parts)
  id = tx.new_id()
  db.songs.insert(id, Song {
    arrangement: written,
    added_by: user.id,
    changed_by: user.id,
    changed_at: tx.now,
  })

  id
}

export mutation correct(
  user: User,
  edit db: State,
  edit tx: Tx,
  id: Text,
  change: Edit<Arrangement>,
) -> Arrangement {
  spec was = (old db).songs.row(id)

  // After a rewrite, each part that stays has the notes that the director chose for it.
  claim every semitones: Int {
    if succeeds
        and was is some(before)
        and before.key_choice.shift is some(chosen)
        and is_rewrite(before.arrangement, result, semitones) {
      db.songs.row(id) is some(after)
        and after.key_choice.shift is some(shift)
        and every old_part in before.arrangement.parts {
          every part in after.arrangement.parts {
            if part.id == old_part.id {
              part.range.low + shift == old_part.range.low + chosen
                and part.range.high + shift == old_part.range.high + chosen
            }
          }
        }
    }
  }

  // A screen from before a rewrite can't pass for a fresh one. Any other correction leaves the
  // choice alone, and none makes one.
  claim if succeeds and was is some(before) {
    db.songs.row(id) is some(after)
      and (after.key_choice.shift is none) == (before.key_choice.shift is none)
      and if rewrite_distance(before.arrangement, result) is not none {
        after.key_choice.revision > before.key_choice.revision
      } else {
        after.key_choice == before.key_choice
      }
  }

  saved = access.song(db, user, id, :correct)
  corrected = change.over(saved.arrangement)
  check_part_names(corrected.parts)
  if corrected == saved.arrangement { return corrected }
  db.songs.put(id, Song {
    ..saved,
    arrangement: corrected,
    changed_by: user.id,
    changed_at: tx.now,
    key_choice: match rewrite_distance(saved.arrangement, corrected) {
      some(semitones) => saved.key_choice.after_rewrite(semitones) else fail calls.invalid(too_far)
      none => saved.key_choice
    },
  })

  casting.release_removed_parts(edit db, id)
  corrected
}

const too_far = "That would leave the chosen key more than six octaves from the written notes. "
  + "A director has to clear it first."

export mutation delete(user: User, edit db: State, id: Text, seen: Seen<Arrangement>) {
  seen.check_unchanged(access.song(db, user, id, :delete).arrangement)
  db.songs.remove(id)
  casting.release_removed_parts(edit db, id)
}

// A clash is explained by its parts' names, so those have to tell them apart.
fn check_part_names(parts: [Part]) {
  var names = Set<Text>()
  for i, part in parts {
    if not names.add(naming.key(part.name)) {
      fail calls.invalid("Another part already has this name.", field: "parts[{i}].name")
    }
  }
}
