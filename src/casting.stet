// Who sings which part.
import calls { Seen }
import server/backend { User }
import ../share/advice { Advice }
import ../share/arrangement { PartId }
import ../share/fit { Section, Shift, Status }
import ../share/lineup { Cast, Lineup }
import ../share/proposal { Proposal }
import ../share/roles { Role }
import ./access
import ./book
import ./book_spec { is_lineup, is_verdict }
import ./state { Song, State }

// Puts a singer on a part, or takes her out of the song if `to` is none. `from` is the part that
// the director saw her on, so that an old screen can't quietly empty another.
export mutation place(
  user: User,
  edit db: State,
  id: Text,
  singer_id: Text,
  from: Seen<PartId?>,
  to: PartId?,
) {
  claim succeeds
    == (user.role >= Role.director.rank()
      and (old db).songs.has(id)
      and (old db).roster.has(singer_id)
      and from.value == (old db).assignments.row((id, singer_id))
      and if to is some(part_id) { (old db).has_part(id, part_id) })
  claim if succeeds { db.assignments.row((id, singer_id)) == to }
  claim db.assignments.differs_only_at((old db).assignments, (id, singer_id))

  _ = access.song(db, user, id, :cast)
  from.check_unchanged(
    db.assignments.get((id, singer_id)),
    message: "That singer's part has just been changed. Have another look, and try again.",
  )
  assign(edit db, id, singer_id, to)
}

const song_has_changed =
  "This song or its singers have just changed. Have another look, and try again."

// Makes all of the advice's moves, or none of them. It's refused if any part or singer of the song
// has changed, or if the song wouldn't stand as promised.
export mutation recast(
  user: User,
  edit db: State,
  id: Text,
  seen: Seen<List<Section>>,
  idea: Advice,
) {
  // The song stands as the director was told that it would, however old her screen was.
  claim if succeeds and (old db).is_valid() { is_verdict(db, id, idea.status, idea.shift) }

  // Each move is made, and nobody else is moved, in this song or another.
  claim if succeeds and idea.moves.all_distinct(move => move.singer.id) {
    every move in idea.moves { db.assignments.row((id, move.singer.id)) == move.to }
  }

  claim every key: (Text, Text) {
    db.assignments.row(key) == (old db).assignments.row(key)
      or (key.0 == id and any move in idea.moves { move.singer.id == key.1 })
  }

  song = access.song(db, user, id, :cast)
  seen.check_unchanged(book.sections_of(db, user, id, song.arrangement), message: song_has_changed)
  for move in idea.moves {
    invariant if (old db).is_valid() { db.is_valid() }

    assign(edit db, id, move.singer.id, move.to)
  }

  // `seen` doesn't have the range of a singer who is brought in, and that may have changed too. So
  // may the chosen key.
  check_promise(book.standing_of(db, user, id, song), idea.status, idea.shift)
}

// Saves the whole of a proposed cast, or none of it. A range may have changed since it was shown,
// so long as the song would still stand as promised.
export mutation apply_proposal(user: User, edit db: State, id: Text, seen: Seen<Proposal>) {
  claim if succeeds { user.role >= Role.director.rank() }

  // The song has exactly the cast that was shown, and stands as the director was told that it
  // would.
  claim every singer_id: Text {
    if succeeds {
      db.assignments.row((id, singer_id)) == seen.value.cast.get(singer_id)
    }
  }

  claim if succeeds and (old db).is_valid() {
    is_verdict(db, id, seen.value.status, seen.value.shift)
  }

  claim every key: (Text, Text) {
    key.0 == id or db.assignments.row(key) == (old db).assignments.row(key)
  }

  // Its parts, its keys and its cast were still those that she saw, so nobody else's work is
  // undone.
  claim if succeeds and (old db).is_valid() { is_lineup(old db, id, seen.value.before) }

  song = access.song(db, user, id, :cast)
  shown = seen.value
  before = lineup_of(db, user, id, song)
  seen.check_unchanged(Proposal { ..shown, before }, message: song_has_changed)
  if not shown.cast.all((singer_id, _) => db.roster.has(singer_id)) { fail out_of_date() }

  replace_cast(edit db, id, shown.cast)
  check_promise(book.standing_of(db, user, id, song), shown.status, shown.shift)
}

// Refuses a change of cast unless it leaves the song as the director was told that it would.
fn check_promise(after: book.Standing, status: Status, shift: Shift) {
  if after.status != status or after.shift != shift { fail out_of_date() }
}

fn lineup_of(db: State, user: User, song_id: Str, song: Song) -> Lineup {
  proved require db.songs.row(song_id) is some(saved) and identical(saved, song)

  claim if db.is_valid() { is_lineup(db, song_id, result) }

  sections = book.sections_of(db, user, song_id, song.arrangement)
  Lineup.of(song.arrangement, song.key_choice.shift, sections)
}

fn replace_cast(edit db: State, song_id: Str, cast: Cast) {
  claim every singer_id: Text {
    if succeeds {
      db.assignments.row((song_id, singer_id)) == cast.get(singer_id)
    }
  }

  claim every key: (Text, Text) {
    key.0 == song_id or db.assignments.row(key) == (old db).assignments.row(key)
  }

  claim if (old db).is_valid() { db.is_valid() }

  keys = db.assignments.all().under(song_id).keys()
  for done, key in keys {
    invariant every i in 0..done { cast.has(keys[i].1) or db.assignments.row(keys[i]) is none }
    invariant every other: (Text, Text) {
      db.assignments.row(other) == (old db).assignments.row(other)
        or (other.0 == song_id and db.assignments.row(other) is none)
    }

    if not cast.has(key.1) { db.assignments.remove(key) }
  }

  for singer_id, part_id in cast {
    invariant if (old db).is_valid() { db.is_valid() }
    invariant every other: Text {
      _rest.has(other) or db.assignments.row((song_id, other)) == cast.get(other)
    }

    invariant every key: (Text, Text) {
      key.0 == song_id or db.assignments.row(key) == (old db).assignments.row(key)
    }

    assign(edit db, song_id, singer_id, part_id)
  }
}

fn out_of_date() -> calls.CallError {
  calls.invalid(song_has_changed).with_code("changed_elsewhere")
}

fn assign(edit db: State, song_id: Str, singer_id: Str, to: PartId?) {
  if not db.roster.has(singer_id) { fail calls.invalid("That person isn't singing this year.") }
  part_id = to else return db.assignments.remove((song_id, singer_id))
  if not db.has_part(song_id, part_id) {
    fail calls.invalid("That part has been removed from the song.")
  }

  db.assignments.put((song_id, singer_id), part_id)
}

// Call this after correcting or deleting a song.
pub fn release_removed_parts(edit db: State, song_id: Str) {
  claim every singer_id: Text {
    if db.assignments.row((song_id, singer_id)) is some(part_id) { db.has_part(song_id, part_id) }
  }

  // Everyone whose part is still there keeps it.
  claim every key: (Text, Text) {
    if (old db).assignments.row(key) is some(part_id) and db.has_part(key.0, part_id) {
      db.assignments.row(key) == part_id
    }
  }

  keys = db.assignments.all().under(song_id).keys()
  for done, key in keys {
    invariant every i in 0..done {
      if db.assignments.row(keys[i]) is some(kept) { db.has_part(song_id, kept) }
    }

    if db.assignments.get(key) is some(part_id) and not db.has_part(key.0, part_id) {
      db.assignments.remove(key)
    }
  }
}
