// What the server saves, and the rules that it follows. Rows are held in memory, and each change is
// synced to a log on disk before the reply is sent.
import server/members
import server/private_rows { Private }
import server/saved_state
import server/store
import ../share/arrangement { Arrangement }
import ../share/pitch { Range }
import ../share/roles { Role }

// A form shows the message that follows each `where`.
pub type UserName = Text
  where not it.is_blank() and it.char_count() <= 100, "Enter a name of up to 100 characters."

// A singer's comfortable range, and when she last said that it was right.
pub data Voice { range: Range, checked_at: Moment }

pub data Song { arrangement: Arrangement, added_by: Text, changed_by: Text, changed_at: Moment }

pub type State {
  // By user id. Show these to others, and not email addresses.
  pub names: store.Table<Text, UserName> = store.Table(),
  pub voices: store.Table<Text, Private<Voice>> = store.Table(),  // by user id
  pub songs: store.Table<Text, Song> = store.Table(),             // by id
}

pub State is store.Tables

pub const database = saved_state.Database<State>.new()

// Users sign in with an email address that they've shown is theirs. Their session is in a cookie.
pub const store_options: saved_state.Options = saved_state.Options {
  members: members.Options {
    token_transport: :cookie,
    names: :confirmed_emails,
    // So that a director who leaves can be removed by the next one.
    top_role: Role.director.rank(),
  },
}

pub State is saved_state.Stored {
  keeps_members = true
  keeps_jobs = true
  staff_role = Role.director.rank()  // The lowest rank for an export that takes `Staff`.

  // This runs after every change, whichever mutation, job or sign-up made it. If a rule is broken,
  // nothing is saved.
  fn rules(before: State, after: State, edit tx: saved_state.Tx) {
    State { names, voices, songs } = after
    is_director = tx.role >= Role.director.rank()

    only_own_name = names.all_changes(before.names, (member_id, _, _) => member_id == tx.user_id)
    tx.guard_rule("only a director can set someone else's name", only_own_name or is_director)

    only_own_range = voices.all_changes(before.voices, (singer_id, _, _) => singer_id == tx.user_id)
    kept_ranges = tx.keeps_rule("only a singer can change her own range", only_own_range)
    proved require kept_ranges

    only_arrangers = songs.all_changes(before.songs, (_, _, _) => tx.role >= Role.arranger.rank())
    kept_songs = tx.keeps_rule("only arrangers and directors change songs", only_arrangers)
    proved require kept_songs

    only_own_songs = songs.all_changes(
      before.songs,
      (_, old_song, new_song) => match (old_song, new_song) {
        (some(deleted), none) => is_director or deleted.added_by == tx.user_id
        (some(was), some(now)) => now.added_by == was.added_by
        (none, _) => new_song?.added_by == tx.user_id
      },
    )
    kept_deletion =
      tx.keeps_rule("only a director or whoever added a song deletes it", only_own_songs)
    proved require kept_deletion
  }
}
