// These tests break each rule in `State.rules` on purpose. The mutations never do, so nothing else
// would notice if a rule were weakened or removed.
import ./group { alto, shenandoah, soprano }

// Returns whether the rules let `user_id` make this edit, starting from a State in which Ann has
// a range, and sings alto in a song that Ari added.
fn is_allowed(user_id: Str, role: Int = 0, make_edit: fn(edit State)) -> Bool {
  var before = State {}
  before.voices.insert("ann", voice_of("ann", 55, 74))
  before.songs.insert("song", song_by("ari"))
  before.roster.insert("ann", ())
  before.assignments.insert(("song", "ann"), alto)
  var after = copy before, tx = saved_state.fake_tx(user_id, Moment.epoch(), role)
  make_edit(edit after)
  saved_state.run_rules(before, after, edit tx)
  tx.broken_rule is none  // It's an Error, whose text() is the rule's message, or else its name.
}

test "only a director can set someone else's name" {
  expect is_allowed("ann", current => current.names.put("ann", "Ann"))
  expect not is_allowed("bo", current => current.names.put("ann", "Ann"))
  expect is_allowed("bo", Role.director.rank(), current => current.names.put("ann", "Ann"))
}

test "only a singer can change her own range" {
  wider = voice_of("ann", 50, 80)
  expect is_allowed("ann", current => current.voices.put("ann", wider))

  (other, rank) = (each("bo", ""), Role.all[each(0..3)].rank())
  expect not is_allowed(other, rank, current => current.voices.put("ann", wider))
  expect not is_allowed(other, rank, current => current.voices.remove("ann"))
  expect not is_allowed(other, rank, current => current.voices.put("cy", voice_of("cy", 50, 80)))
}

fn voice_of(id: Str, low: Int, high: Int) -> Private<Voice> {
  Private(id, Voice { range: Range { low, high }, checked_at: Moment.epoch() })
}

test "only arrangers and directors change songs" {
  (singer, arranger) = (Role.singer.rank(), Role.arranger.rank())
  corrected = Song { ..song_by("ari"), changed_by: "bo" }
  expect is_allowed("bo", arranger, current => current.songs.put("song", corrected))
  expect not is_allowed("bo", singer, current => current.songs.put("song", corrected))
  expect not is_allowed("bo", singer, current => current.songs.put("new", song_by("bo")))
}

test "only a director or whoever added a song deletes it" {
  (arranger, director) = (Role.arranger.rank(), Role.director.rank())
  expect is_allowed("ari", arranger, delete_song)
  expect is_allowed("dee", director, delete_song)
  expect not is_allowed("bo", arranger, delete_song)
  expect not is_allowed("bo", arranger, current => current.songs.put("song", song_by("bo")))
}

fn song_by(id: Str) -> Song {
  Song { arrangement: shenandoah(), added_by: id, changed_by: id, changed_at: Moment.epoch() }
}

fn delete_song(edit current: State) {
  current.songs.remove("song")
  current.assignments.remove(("song", "ann"))
}

test "only a director assigns singers, or says who is singing this year" (role: Role) {
  (rank, is_director) = (role.rank(), role is :director)
  expect is_allowed("ann", rank, current => current.assignments.put(("song", "ann"), soprano))
    == is_director
  expect is_allowed("ann", rank, current => current.assignments.remove(("song", "ann")))
    == is_director
  expect is_allowed("bo", rank, current => current.roster.put("bo", ())) == is_director
}

test "every assignment is of one of this year's singers, to a part that exists" {
  rank = Role.director.rank()
  expect not is_allowed("dee", rank, current => current.assignments.put(("song", "bo"), alto))
  expect not is_allowed("dee", rank, current => current.assignments.put(("song", "ann"), 99))
  expect not is_allowed("dee", rank, current => current.roster.remove("ann"))
  expect not is_allowed("dee", rank, current => current.songs.remove("song"))

  var without_alto = song_by("ari")
  _ = without_alto.arrangement.parts.remove(1)
  expect not is_allowed("dee", rank, current => current.songs.put("song", without_alto))
}
