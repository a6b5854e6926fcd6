// What the server saves, and the rules that it follows. Rows are held in memory, and each change is
// synced to a log on disk before the reply is sent.
import server/members
import server/private_rows { Private }
import server/saved_state
import server/store
import ../share/arrangement { Arrangement, PartId, rewrite_distance }
import ../share/key_choice { KeyChoice }
import ../share/pitch { Range }
import ../share/roles { Role }
import ./naming

// A form shows the message that follows each `where`.
pub type UserName = Text
  where not it.is_blank() and it.char_count() <= 100, "Enter a name of up to 100 characters."

// A singer's comfortable range, and when she last said that it was right.
pub data Voice { range: Range, checked_at: Moment }

// `changed_by` and `changed_at` are about the arrangement.
pub data Song {
  arrangement: Arrangement,
  added_by: Text,
  changed_by: Text,
  changed_at: Moment,
  key_choice: KeyChoice = KeyChoice {},
}

pub data AssignmentIndexes { singer: store.Index<Text> }

pub AssignmentIndexes is store.Indexes<(Text, Text), PartId> {
  fn add_keys(edit self, key: (Text, Text), _part: PartId) { @singer.add(key.1) }
}

pub type State {
  // By user id. Show these to others, and not email addresses.
  pub names: store.Table<Text, UserName> = store.Table(),
  pub voices: store.Table<Text, Private<Voice>> = store.Table(),  // by user id
  pub songs: store.Table<Text, Song> = store.Table(),             // by id
  pub roster: store.Table<Text, ()> = store.Table(),              // the ids of this year's singers

  // By song and singer, so nobody can have two parts in one song.
  pub assignments: store.Table<(Text, Text), PartId, store.InMemory, AssignmentIndexes> =
    store.Table(),
}

pub State is store.Tables

// Every account counts, even one that's invited, resting or disabled.
pub fn State.is_name_free(self, name: Str, own_id: Str) -> Bool {
  claim result == every id: Text {
    if id != own_id and @names.row(id) is some(other) { naming.key(other) != naming.key(name) }
  }

  wanted = naming.key(name)
  @names.all().to_list().all(((id, other)) => id == own_id or naming.key(other) != wanted)
}

pub fn State.has_part(self, song_id: Str, part_id: PartId) -> Bool {
  // Both the rules and the routes call this, so a slip here would fool them alike.
  claim result
    == (@songs.row(song_id) is some(saved)
      and any part in saved.arrangement.parts { part.id == part_id })

  @songs.get(song_id) is some(song) and song.arrangement.has_part(part_id)
}

pub fn State.assignments_in(self, song_id: Str) -> List<((Text, Text), PartId)> {
  @assignments.all().under(song_id).to_list()
}

pub fn State.songs_sung_by(self, singer_id: Str) -> List<Text> {
  claim every song_id: Text {
    result.has(song_id) == @assignments.has((song_id, singer_id))
  }

  @assignments.all_with_key(it => it.singer, singer_id).keys().map(key => key.0)
}

fn State.has_each_assigned_part(self, song_id: Str) -> Bool {
  claim result == every singer_id: Text {
    if @assignments.row((song_id, singer_id)) is some(part_id) { @has_part(song_id, part_id) }
  }

  for (key, part_id) in @assignments_in(song_id) {
    prove @assignments.row((song_id, key.1)) == part_id
    if not @has_part(key.0, part_id) { return false }
  }

  true
}

// The range that a singer has saved, for claims to speak of. Code has to ask access.voice.
pub spec fn State.saved_range(self, singer_id: Str) -> Range? {
  stored = try @voices.row(singer_id)
  stored.read(private_rows.read_as(singer_id))?.range
}

// Every assignment is of one of this year's singers, to a part that exists.
pub spec fn State.is_valid(self) -> Bool {
  every key: (Text, Text) {
    if @assignments.row(key) is some(part_id) { @has_part(key.0, part_id) and @roster.has(key.1) }
  }
}

pub proof fn new_state_is_valid() { claim State {}.is_valid() }

pub const database = saved_state.Database<State>.new()

// The store gives the State and the accounts separately, so this reads them again if an account
// changes in between.
pub fn with_accounts() -> (Frozen<State>, List<members.Member>) {
  loop {
    accounts = database.members().list().items
    db = database.state()
    if database.members().list().items == accounts { return (db, accounts) }
  }
}

// Users sign in with an email address that they've shown is theirs. Their session is in a cookie.
pub const store_options: saved_state.Options = saved_state.Options {
  members: members.Options {
    token_transport: :cookie,
    names: :confirmed_emails,
    // So that a director who leaves can be removed by the next one.
    top_role: Role.director.rank(),
  },
}

pub State is saved_state.Stored {
  keeps_members = true
  keeps_jobs = true
  staff_role = Role.director.rank()  // The lowest rank for an export that takes `Staff`.

  // This runs after every change, whichever mutation or job made it. If a rule is broken,
  // nothing is saved.
  fn rules(before: State, after: State, edit tx: saved_state.Tx) {
    State { names, voices, songs, roster, assignments } = after
    is_director = tx.role >= Role.director.rank()

    only_own_name = names.all_changes(before.names, (member_id, _, _) => member_id == tx.user_id)
    tx.guard_rule("only a director can set someone else's name", only_own_name or is_director)

    // Parts and a place on this year's list go with the account, so it has to stay the same
    // person's.
    is_same_person = names.all_changes(before.names, (member_id, old_name, new_name) => {
      (some(was), some(now)) = (old_name, new_name) else return true
      member_id == tx.user_id or naming.key(now) == naming.key(was)
    })

    kept_people = tx.keeps_rule("only its owner gives an account a different name", is_same_person)
    proved require kept_people

    // This isn't an invariant, since an earlier release may have saved repeats.
    are_free = names.all_changes(before.names, (member_id, _, new_name) => {
      name = new_name else return true
      after.is_name_free(name, member_id)
    })

    kept_names = tx.keeps_rule("nobody is given a name that another account has", are_free)
    proved require kept_names

    only_own_range = voices.all_changes(before.voices, (singer_id, _, _) => singer_id == tx.user_id)
    kept_ranges = tx.keeps_rule("only a singer can change her own range", only_own_range)
    proved require kept_ranges

    only_arrangers = songs.all_changes(before.songs, (_, _, _) => tx.role >= Role.arranger.rank())
    kept_songs = tx.keeps_rule("only arrangers and directors change songs", only_arrangers)
    proved require kept_songs

    only_own_songs = songs.all_changes(
      before.songs,
      (_, old_song, new_song) => match (old_song, new_song) {
        (some(deleted), none) => is_director or deleted.added_by == tx.user_id
        (some(was), some(now)) => now.added_by == was.added_by
        (none, _) => new_song?.added_by == tx.user_id
      },
    )
    kept_deletion =
      tx.keeps_rule("only a director or whoever added a song deletes it", only_own_songs)
    proved require kept_deletion

    choices_are_kept = songs.all_changes(before.songs, (_, old_song, new_song) => {
      song = new_song else return true
      was = old_song else return song.key_choice == KeyChoice {}
      song.key_choice == was.key_choice
        or (rewrite_distance(was.arrangement, song.arrangement) is not none
          and (song.key_choice.shift is none) == (was.key_choice.shift is none))
    })

    kept_choices =
      tx.keeps_rule("only a director chooses or clears a key", is_director or choices_are_kept)
    proved require kept_choices

    // This binds directors too.
    notes_are_kept = songs.all_changes(before.songs, (_, old_song, new_song) => {
      (some(was), some(now)) = (old_song, new_song) else return true
      semitones = rewrite_distance(was.arrangement, now.arrangement) else return true
      chosen = was.key_choice.shift else return true
      now.key_choice.shift is some(shift) and semitones + shift == chosen
    })

    kept_notes = tx.keeps_rule("a rewrite never changes the chosen notes", notes_are_kept)
    proved require kept_notes

    only_removed_parts = assignments.all_changes(before.assignments, (key, old_part, new_part) => {
      new_part is none and old_part is some(part_id) and not after.has_part(key.0, part_id)
    })

    kept_cast = tx.keeps_rule("only a director assigns singers", is_director or only_removed_parts)
    proved require kept_cast

    only_directors = roster.all_changes(before.roster, (_, _, _) => is_director)
    kept_roster = tx.keeps_rule("only a director says who is singing this year", only_directors)
    proved require kept_roster

    // An invariant can't see the accounts, and nothing says which of them a change has edited. So
    // this looks at the whole list, which is only as long as the group is large.
    are_enabled = roster.all().keys().all(id => tx.members.get(id)?.disabled == false)
    tx.guard_rule("a disabled or withdrawn account is off this year's list", are_enabled)
  }

  // Each reference takes two rules, since a change at either end could break it.
  fn invariants(before: State, after: State, edit checks: saved_state.Checks) {
    State { songs, roster, assignments, .. } = after

    are_real = assignments.all_changes(before.assignments, (key, _, new_part) => {
      part_id = new_part else return true
      after.has_part(key.0, part_id) and roster.has(key.1)
    })

    kept_real =
      checks.keeps_rule("only this year's singers are assigned, to parts that exist", are_real)
    proved require kept_real

    // No part has been removed from a new song, or from one whose arrangement is as it was.
    // `are_real` covers whoever is assigned to those.
    parts_are_kept = songs.all_changes(before.songs, (id, old_song, new_song) => {
      was = old_song else return true
      new_song?.arrangement == was.arrangement or after.has_each_assigned_part(id)
    })

    kept_parts = checks.keeps_rule("nobody is left on a part that's removed", parts_are_kept)
    proved require kept_parts

    leavers_are_released = roster.all_changes(before.roster, (id, _, _) => {
      roster.has(id) or assignments.count_by(it => it.singer, id) == 0
    })

    kept_leavers = checks.keeps_rule("a singer who leaves keeps no parts", leavers_are_released)
    proved require kept_leavers

    proved require if before.is_valid() and checks.have_passed() { after.is_valid() }
  }
}
