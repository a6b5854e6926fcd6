// What the server saves, and the rules that it follows. Rows are held in memory, and each change is
// synced to a log on disk before the reply is sent.
import server/members
import server/private_rows { Private }
import server/saved_state
import server/store
import ../share/arrangement { Arrangement, PartId, rewrite_distance }
import ../share/key_choice { KeyChoice }
import ../share/pitch { Range }
import ../share/roles { Role }
import ./naming

// A form shows the message that follows each `where`.
pub type UserName = Text
  where not it.is_blank() and it.char_count() <= 100, "Enter a name of up to 100 characters."

// A singer's comfortable range, and when she last said that it was right.
pub data Voice { range: Range, checked_at: Moment }

// `changed_by` and `changed_at` are about the arrangement.
pub data Song {
  arrangement: Arrangement,
  added_by: Text,
  changed_by: Text,
  changed_at: Moment,
  key_choice: KeyChoice = KeyChoice {},
}

pub data AssignmentIndexes { singer: store.Index<Text> }

pub AssignmentIndexes is store.Indexes<(Text, Text), PartId> {
  fn add_keys(edit self, key: (Text, Text), _part: PartId) { @singer.add(key.1) }
}

pub type State {
  // By user id. Show these to others, and not email addresses.
  pub names: store.Table<Text, UserName> = store.Table(),
  pub voices: store.Table<Text, Private<Voice>> = store.Table(),  // by user id
  pub songs: store.Table<Text, Song> = store.Table(),             // by id
  pub roster: store.Table<Text, ()> = store.Table(),              // the ids of this year's singers

  // By song and singer, so nobody can have two parts in one song.
  pub assignments: store.Table<(Text, Text), PartId, store.InMemory, AssignmentIndexes> =
    store.Table(),
}

pub State is store.Tables

// Every account counts, even one that's invited, resting or disabled.
pub fn State.is_name_free(self, name: Str, own_id: Str) -> Bool {
  claim result == every id: Text {
    if id != own_id and @names.row(id) is some(other) { naming.key(other) != naming.key(name) }
  }

  wanted = naming.key(name)
  @names.all().to_list().all(((id, other)) => id == own_id or naming.key(other) != wanted)
}

pub fn State.has_part(self, song_id: Str, part_id: PartId) -> Bool {
  // Both the rules and the routes call this, so a slip here would fool them alike.
  claim result
    == (@songs.row(song_id) is some(saved)
      and any part in saved.arrangement.parts { part.id == part_id })

  @songs.get(song_id) is some(song) and song.arrangement.has_part(part_id)
}

pub fn State.assignments_in(self, song_id: Str) -> List<((Text, Text), PartId)> {
  @assignments.all().under(song_id).to_list()
}

pub fn State.songs_sung_by(self, singer_id: Str) -> List<Text> {
  claim every song_id: Text {
    result.has(song_id) == @assignments.has((song_id, singer_id))
  }

  @assignments.all_with_key(it => it.singer, singer_id).keys().map(key => key.0)
}

fn State.has_each_assigned_part(self, song_id: Str) -> Bool {
  claim result == every singer_id: Text {
    if @assignments.row((song_id, singer_id)) is some(part_id) { @has_part(song_id, part_id) }
  }

  for (key, part_id) in @assignments_in(song_id) {
    prove @assignments.row((song_id, key.1)) == part_id
    if not @has_part(key.0, part_id) { return false }
  }

  true
}

// The range that a singer has saved, for claims to speak of. Code has to ask access.voice.
pub spec fn State.saved_range(self, singer_id: Str) -> Range? {
  stored = try @voices.row(singer_id)
  stored.read(private_rows.read_as(singer_id))?.range
}

// Every assignment is of one of this year's singers, to a part that exists.
pub spec fn State.is_valid(self) -> Bool {
  every key: (Text, Text) {
    if @assignments.row(key) is some(part_id) { @has_part(key.0, part_id) and @roster.has(key.1) }
  }
}

pub proof fn new_state_is_valid() { claim State {}.is_valid() }

pub const database = saved_state.Database<State>.new()

// The store gives the State and the accounts separately, so this reads them again if an account
// changes in between.
pub fn with_accounts() -> (Frozen<State>, List<members.Member>) {
  loop {
    accounts = database.members().list().items
    db = database.state()
    if database.members().list().items == accounts { return (db, accounts) }
  }
}

// Users sign in with an email address that they've shown is theirs. Their session is in a cookie.
pub const store_options: saved_state.Options = saved_state.Options {
  members: members.Options {
    token_transport: :cookie,
    names: :confirmed_emails,
    // So that a director who leaves can be removed by the next one.
    top_role: Role.director.rank(),
  },
}

pub State is saved_state.Stored {
  keeps_members = true
  keeps_jobs = true
  staff_role = Role.director.rank()  // The lowest rank for an export that takes `Staff`.

  // This runs after every change, whichever mutation or job made it. If a rule is broken, nothing
  // is saved.
  fn rules(before: State, after: State, edit tx: saved_state.Tx) {
    // A new table won't compile until it's listed here, as a reminder to give it rules.
    State { voices, names: _, songs: _, roster: _, assignments: _ } = after

    // This rule stays here, since the others' proofs only pass on to the mutations through a
    // function that has a `proved require` of its own.
    only_own_range = voices.all_changes(before.voices, (singer_id, _, _) => singer_id == tx.user_id)
    kept_only_own_range = tx.keeps_rule("only a singer can change her own range", only_own_range)
    proved require kept_only_own_range

    check_names(before, after, edit tx)
    check_songs(before, after, edit tx)
    check_key_choices(before, after, edit tx)
    check_assignments(before, after, edit tx)
    check_roster(before, after, edit tx)
  }

  // Each reference takes two rules, since a change at either end could break it.
  fn invariants(before: State, after: State, edit checks: saved_state.Checks) {
    State { songs, roster, assignments, .. } = after

    are_real = assignments.all_changes(before.assignments, (key, _, new_part) => {
      part_id = new_part else return true
      after.has_part(key.0, part_id) and roster.has(key.1)
    })

    kept_real =
      checks.keeps_rule("only this year's singers are assigned, to parts that exist", are_real)
    proved require kept_real

    // No part has been removed from a new song, or from one whose arrangement is as it was.
    // `are_real` covers whoever is assigned to those.
    parts_are_kept = songs.all_changes(before.songs, (id, old_song, new_song) => {
      was = old_song else return true
      new_song?.arrangement == was.arrangement or after.has_each_assigned_part(id)
    })

    kept_parts = checks.keeps_rule("nobody is left on a part that's removed", parts_are_kept)
    proved require kept_parts

    leavers_are_released = roster.all_changes(before.roster, (id, _, _) => {
      roster.has(id) or assignments.count_by(it => it.singer, id) == 0
    })

    kept_leavers = checks.keeps_rule("a singer who leaves keeps no parts", leavers_are_released)
    proved require kept_leavers

    proved require if before.is_valid() and checks.have_passed() { after.is_valid() }
  }
}

// ## The rest of `State.rules`
// Each is tested on every change. One that's followed by `proved require` is also proved of every
// mutation and job.

fn is_by_director(tx: saved_state.Tx) -> Bool { tx.role >= Role.director.rank() }

fn check_names(before: State, after: State, edit tx: saved_state.Tx) {
  only_own_name = after.names.all_changes(before.names, (id, _, _) => id == tx.user_id)
  tx.guard_rule("only a director can set someone else's name", only_own_name or is_by_director(tx))

  // Parts and a place on this year's list go with the account, so it has to stay the same person's.
  only_owner_renames = after.names.all_changes(before.names, (id, old_name, new_name) => {
    (some(was), some(now)) = (old_name, new_name) else return true
    id == tx.user_id or naming.key(now) == naming.key(was)
  })

  kept_only_owner_renames =
    tx.keeps_rule("only its owner gives an account a different name", only_owner_renames)
  proved require kept_only_owner_renames

  // This isn't an invariant, since an earlier release may have saved repeats.
  no_new_repeats = after.names.all_changes(before.names, (id, _, new_name) => {
    name = new_name else return true
    after.is_name_free(name, id)
  })

  kept_no_new_repeats =
    tx.keeps_rule("nobody is given a name that another account has", no_new_repeats)
  proved require kept_no_new_repeats
}

fn check_songs(before: State, after: State, edit tx: saved_state.Tx) {
  only_arrangers =
    after.songs.all_changes(before.songs, (_, _, _) => tx.role >= Role.arranger.rank())
  kept_only_arrangers = tx.keeps_rule("only arrangers and directors change songs", only_arrangers)
  proved require kept_only_arrangers

  // Who may delete a song goes by `added_by`, so that has to start out true and never change.
  only_adder_deletes = after.songs.all_changes(
    before.songs,
    (_, old_song, new_song) => match (old_song, new_song) {
      (some(deleted), none) => is_by_director(tx) or deleted.added_by == tx.user_id
      (some(was), some(now)) => now.added_by == was.added_by
      (none, _) => new_song?.added_by == tx.user_id
    },
  )
  kept_only_adder_deletes =
    tx.keeps_rule("only a director or whoever added a song deletes it", only_adder_deletes)
  proved require kept_only_adder_deletes
}

// These two rules work as a pair. The first lets an arranger's rewrite move a chosen shift, and
// doesn't say where to. It's the second that leaves it just one shift to move to.
fn check_key_choices(before: State, after: State, edit tx: saved_state.Tx) {
  only_rewrites_move_it = after.songs.all_changes(before.songs, (_, old_song, new_song) => {
    now = new_song else return true
    was = old_song else return now.key_choice == KeyChoice {}
    now.key_choice == was.key_choice
      or (rewrite_distance(was.arrangement, now.arrangement) is not none
        and (now.key_choice.shift is none) == (was.key_choice.shift is none))
  })

  kept_only_director_chooses = tx.keeps_rule(
    "only a director chooses or clears a key",
    is_by_director(tx) or only_rewrites_move_it,
  )
  proved require kept_only_director_chooses

  // This binds directors too.
  same_notes_after_rewrite = after.songs.all_changes(before.songs, (_, old_song, new_song) => {
    (some(was), some(now)) = (old_song, new_song) else return true
    semitones = rewrite_distance(was.arrangement, now.arrangement) else return true
    chosen = was.key_choice.shift else return true
    now.key_choice.shift is some(shift) and semitones + shift == chosen
  })

  kept_same_notes_after_rewrite =
    tx.keeps_rule("a rewrite never changes the chosen notes", same_notes_after_rewrite)
  proved require kept_same_notes_after_rewrite
}

// An arranger who removes a part frees its singers, which doesn't count as assigning them.
fn check_assignments(before: State, after: State, edit tx: saved_state.Tx) {
  only_removed_parts = after.assignments.all_changes(before.assignments, (key, was, now) => {
    now is none and was is some(part_id) and not after.has_part(key.0, part_id)
  })

  kept_only_director_assigns =
    tx.keeps_rule("only a director assigns singers", is_by_director(tx) or only_removed_parts)
  proved require kept_only_director_assigns
}

fn check_roster(before: State, after: State, edit tx: saved_state.Tx) {
  only_directors = after.roster.all_changes(before.roster, (_, _, _) => is_by_director(tx))
  kept_only_directors =
    tx.keeps_rule("only a director says who is singing this year", only_directors)
  proved require kept_only_directors

  // An invariant can't see the accounts, and nothing says which of them a change has edited. So
  // this looks at the whole list, which is only as long as the group is large.
  all_enabled = after.roster.all().keys().all(id => tx.members.get(id)?.disabled == false)
  tx.guard_rule("a disabled or withdrawn account is off this year's list", all_enabled)
}
