// A singer's own range. Nothing here takes a singer's id, so nobody can name another's.
import calls { Edit }
import server/backend { Tx, User }
import server/private_rows { Private }
import ../share/pitch { Range }
import ./access
import ./state { State, Voice }

export query mine(user: User, db: State) -> Range? { access.voice(db, user, user.id)?.range }

// Saving the same range again records that it's still right.
export mutation save(user: User, edit db: State, edit tx: Tx, change: Edit<Range?>) -> Range? {
  claim if succeeds { result is not none and db.saved_range(user.id) == result }

  range = change.over(access.voice(db, user, user.id)?.range)
    else fail calls.invalid("Choose your lowest and highest notes.")
  db.voices.put(user.id, Private(user.id, Voice { range, checked_at: tx.now }))
  range
}
