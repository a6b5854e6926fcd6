// These tests break each rule in `State.rules` on purpose. The mutations never do, so nothing else
// would notice if a rule were weakened or removed.
import ../share/examples { notes }
import ../share/fit { Shift }
import ./group { alto, move_parts, shenandoah, soprano }

// Ann has a range, and sings alto in a song that Ari added. `ann` is her account's id, and
// `resting` is that of someone who isn't singing this year.
data Start { state: State, accounts: members.Members, ann: Text, resting: Text }

fn Start.new() -> Start {
  var state = State {}, tx = saved_state.fake_tx("dee", Moment.epoch())
  ann = members.add_account(edit tx, "ann@example.com", members.no_password(), database).id
  resting = members.add_account(edit tx, "rae@example.com", members.no_password(), database).id
  state.voices.insert(ann, voice_of(ann, 55, 74))
  state.songs.insert("song", song_by("ari"))
  state.roster.insert(ann, ())
  state.assignments.insert(("song", ann), alto)
  Start { state, accounts: tx.members, ann, resting }
}

// Returns the name of the rule that `user_id` would break by making this change, if there is one.
fn Start.broken_rule(
  self,
  user_id: Str,
  role: Int,
  make_change: fn(edit State, edit saved_state.Tx),
) -> Text? {
  var after = copy @state, tx = saved_state.fake_tx(user_id, Moment.epoch(), role)
  tx.members = copy @accounts
  make_change(edit after, edit tx)
  saved_state.run_rules(@state, after, edit tx)
  tx.broken_rule.map(it => Text(it.text()))
}

fn Start.allows(self, user_id: Str, role: Int = 0, make_edit: fn(edit State)) -> Bool {
  @broken_rule(user_id, role, (current, _) => make_edit(edit current)) is none
}

test "only a director can set someone else's name" {
  start = Start()
  expect start.allows(start.ann, current => current.names.put(start.ann, "Ann"))
  expect not start.allows("bo", current => current.names.put(start.ann, "Ann"))
  expect start.allows("bo", Role.director.rank(), current => current.names.put(start.ann, "Ann"))
}

test "only its owner gives an account a different name, though a director may respell it" {
  var start = Start()
  start.state.names.insert(start.ann, "Ann Lee")
  rank = Role.director.rank()
  expect not start.allows("dee", rank, current => current.names.put(start.ann, "Ben"))
  expect start.allows("dee", rank, current => current.names.put(start.ann, "ANN  LEE"))
  expect start.allows(start.ann, current => current.names.put(start.ann, "Annie"))
}

test "nobody is given a name that another account has, though old repeats may stay" {
  var start = Start()
  for id in ["sam1", "sam2"] { start.state.names.insert(id, "Sam Lee") }
  rank = Role.director.rank()
  expect not start.allows("dee", rank, current => current.names.put(start.ann, "sam  lee"))
  expect not start.allows("sam1", current => current.names.put("sam1", "SAM LEE"))
  expect not start.allows("dee", rank, current => {
    for id in [start.ann, start.resting] { current.names.put(id, "Ann") }
  })

  expect start.allows(start.ann, current => current.names.put(start.ann, "Ann"))
  expect start.allows("sam1", current => current.names.put("sam1", "Sam K."))
}

test "only a singer can change her own range" {
  start = Start()
  wider = voice_of(start.ann, 50, 80)
  expect start.allows(start.ann, current => current.voices.put(start.ann, wider))

  (other, rank) = (each("bo", ""), Role.all[each(0..3)].rank())
  expect not start.allows(other, rank, current => current.voices.put(start.ann, wider))
  expect not start.allows(other, rank, current => current.voices.remove(start.ann))
  expect not start.allows(other, rank, current => current.voices.put("cy", voice_of("cy", 50, 80)))
}

fn voice_of(id: Str, low: Int, high: Int) -> Private<Voice> {
  Private(id, Voice { range: Range { low, high }, checked_at: Moment.epoch() })
}

test "only arrangers and directors change songs" {
  start = Start()
  (singer, arranger) = (Role.singer.rank(), Role.arranger.rank())
  corrected = Song { ..song_by("ari"), changed_by: "bo" }
  expect start.allows("bo", arranger, current => current.songs.put("song", corrected))
  expect not start.allows("bo", singer, current => current.songs.put("song", corrected))
  expect not start.allows("bo", singer, current => current.songs.put("new", song_by("bo")))
}

test "only a director or whoever added a song deletes it" {
  start = Start()
  (arranger, director) = (Role.arranger.rank(), Role.director.rank())
  expect start.allows("ari", arranger, delete_song)
  expect start.allows("dee", director, delete_song)
  expect not start.allows("bo", arranger, delete_song)
  expect not start.allows("bo", arranger, current => current.songs.put("song", song_by("bo")))
  expect not start.allows("bo", arranger, current => current.songs.put("new", song_by("ari")))
}

test "only a director chooses or clears a key" (role: Role) {
  var start = Start()
  (rank, is_director) = (role.rank(), role is :director)
  chosen = Song { ..song_by("ari"), key_choice: KeyChoice { shift: -3 } }
  expect start.allows("ari", rank, current => current.songs.put("song", chosen)) == is_director
  expect start.allows("ari", rank, current => current.songs.put("new", chosen)) == is_director

  start.state.songs.put("song", chosen)
  expect start.allows("ari", rank, current => current.songs.put("song", song_by("ari")))
    == is_director
}

test "a rewrite never changes the chosen notes, and doesn't make or clear a choice" (role: Role) {
  var start = Start()
  var lowered = song_by("ari")
  move_parts(edit lowered.arrangement, -2)
  shifts: List<Shift?> = [none, -3, -1, 0]
  for was in shifts {
    start.state.songs.put("song", Song { ..song_by("ari"), key_choice: KeyChoice { shift: was } })
    for now in shifts {
      rewritten = Song { ..lowered, key_choice: KeyChoice { shift: now, revision: 1 } }
      is_right = match (was, now) {
        (some(-3), some(-1)) | (none, none) => role is not :singer
        (none, _) => role is :director
        else => false
      }

      expect start.allows("ari", role.rank(), current => current.songs.put("song", rewritten))
        == is_right
    }
  }
}

test "an arranger can't move the chosen shift by a correction that isn't a rewrite" {
  var start = Start()
  start.state.songs.put("song", Song { ..song_by("ari"), key_choice: KeyChoice { shift: -3 } })
  var corrected = Song { ..song_by("ari"), key_choice: KeyChoice { shift: -1 } }
  corrected.arrangement.parts[0].range = notes("C4-F5")
  expect not start.allows("ari", Role.arranger.rank(), it => it.songs.put("song", corrected))
}

fn song_by(id: Str) -> Song {
  Song { arrangement: shenandoah(), added_by: id, changed_by: id, changed_at: Moment.epoch() }
}

fn delete_song(edit current: State) {
  current.songs.remove("song")
  current.assignments.clear()
}

test "only a director assigns singers, or says who is singing this year" (role: Role) {
  start = Start()
  (rank, is_director) = (role.rank(), role is :director)
  expect start.allows(
    start.ann,
    rank,
    current => current.assignments.put(("song", start.ann), soprano),
  ) == is_director
  expect start.allows(start.ann, rank, current => current.assignments.remove(("song", start.ann)))
    == is_director
  expect start.allows(start.resting, rank, current => current.roster.put(start.resting, ()))
    == is_director
}

test "every assignment is of one of this year's singers, to a part that exists" {
  start = Start()
  rank = Role.director.rank()
  expect not start.allows("dee", rank, current => current.assignments.put(("song", "bo"), alto))
  expect not start.allows("dee", rank, current => current.assignments.put(("song", start.ann), 99))
  expect not start.allows("dee", rank, current => current.roster.remove(start.ann))
  expect not start.allows("dee", rank, current => current.songs.remove("song"))

  var without_alto = song_by("ari")
  _ = without_alto.arrangement.parts.remove(1)
  expect not start.allows("dee", rank, current => current.songs.put("song", without_alto))
}

const only_enabled = "a disabled or withdrawn account is off this year's list"

test "an account can't be disabled or withdrawn while it stays on this year's list" {
  (start, is_withdrawn, is_taken_off) = (Start(), each(false, true), each(false, true))
  broken = start.broken_rule("dee", Role.director.rank(), (current, tx) => {
    if is_withdrawn {
      members.withdraw_invitation(edit tx, start.ann, members.allowed_by_app(), database)
    } else {
      members.disable(edit tx, start.ann, members.allowed_by_app(), database)
    }

    if is_taken_off {
      current.roster.remove(start.ann)
      current.assignments.clear()
    }
  })

  if is_taken_off { expect broken is none } else { expect broken == only_enabled }
}

test "nobody is put on this year's list without an account" {
  rank = Role.director.rank()
  expect Start().broken_rule("dee", rank, (current, _) => current.roster.put("bo", ()))
    == only_enabled
}
