// What the book has to say about a song, in terms of the saved rows alone. The claims in book.stet
// use these definitions, and the code doesn't.
import ../share/arrangement { Part }
import ../share/fit { Section, Shift, Status }
import ../share/lineup { Lineup }
import ../share/pitch { Range }
import ./state { State }

// `section` is `part`, with each singer who is assigned to it, her saved range, and nobody else.
spec fn is_gathered(section: Section, db: State, song_id: Str, part: Part) -> Bool {
  section.id == part.id
    and section.name == part.name
    and section.range == part.range
    and section.singers.all_distinct(singer => singer.id)
    and (every singer in section.singers {
      db.assignments.row((song_id, singer.id)) == part.id
        and singer.range == db.saved_range(singer.id)
    })
    and every singer_id: Text {
      if db.assignments.row((song_id, singer_id)) == part.id {
        any singer in section.singers { singer.id == singer_id }
      }
    }
}

pub spec fn are_gathered(sections: [Section], db: State, song_id: Str, parts: [Part]) -> Bool {
  sections.size == parts.size
    and every i in 0..parts.size { is_gathered(sections[i], db, song_id, parts[i]) }
}

pub spec fn is_lineup(db: State, song_id: Str, shown: Lineup) -> Bool {
  written = db.songs.row(song_id)?.arrangement else return false
  shown.parts == written.parts
    and shown.written_key == written.written_key
    and shown.chosen_shift == saved_choice(db, song_id)
    and every singer_id: Text {
      shown.cast.get(singer_id) == db.assignments.row((song_id, singer_id))
    }
}

// ## A song's key and status

// The shift keeps in range each assigned singer who has saved a range.
spec fn works(db: State, song_id: Str, parts: [Part], shift: Int) -> Bool {
  every part in parts {
    every singer_id: Text {
      if db.assignments.row((song_id, singer_id)) == part.id
          and db.saved_range(singer_id) is some(voice) {
        voice.low <= part.range.low + shift and part.range.high + shift <= voice.high
      }
    }
  }
}

spec fn is_best_shift(db: State, song_id: Str, parts: [Part], suggested: Shift?) -> Bool {
  (if suggested is some(shift) { works(db, song_id, parts, shift) }) and every other: Int {
    if works(db, song_id, parts, other) {
      suggested is some(shift)
        and (shift.abs() < other.abs() or (shift.abs() == other.abs() and shift <= other))
    }
  }
}

spec fn is_fully_cast(db: State, song_id: Str, parts: [Part]) -> Bool {
  every part in parts {
    any singer_id: Text { db.assignments.row((song_id, singer_id)) == part.id }
  }
}

spec fn lacks_a_range(db: State, song_id: Str, parts: [Part]) -> Bool {
  any part in parts {
    any singer_id: Text {
      db.assignments.row((song_id, singer_id)) == part.id and db.saved_range(singer_id) is none
    }
  }
}

spec fn has_a_range(db: State, song_id: Str, parts: [Part]) -> Bool {
  any part in parts {
    any singer_id: Text {
      db.assignments.row((song_id, singer_id)) == part.id and db.saved_range(singer_id) is not none
    }
  }
}

spec fn status_of(db: State, song_id: Str, parts: [Part]) -> Status {
  if every shift: Int { not works(db, song_id, parts, shift) } { return :no_key }
  if not is_fully_cast(db, song_id, parts) { return :needs_singers }
  if lacks_a_range(db, song_id, parts) { :needs_ranges } else { :ready }
}

pub spec fn saved_choice(db: State, song_id: Str) -> Shift? {
  db.songs.row(song_id)?.key_choice.shift
}

spec fn is_sung_shift(db: State, song_id: Str, parts: [Part], sung: Shift?) -> Bool {
  if saved_choice(db, song_id) is some(chosen) and works(db, song_id, parts, chosen) {
    return sung == chosen
  }

  is_best_shift(db, song_id, parts, sung)
}

pub spec fn is_suggestion(db: State, song_id: Str, shift: Shift?) -> Bool {
  parts = db.songs.row(song_id)?.arrangement.parts else return false
  is_best_shift(db, song_id, parts, shift)
}

// `shift` is the one that the group is told to sing at.
pub spec fn is_verdict(db: State, song_id: Str, status: Status, shift: Shift?) -> Bool {
  parts = db.songs.row(song_id)?.arrangement.parts else return false
  status == status_of(db, song_id, parts) and is_sung_shift(db, song_id, parts, shift)
}

// The table of contents gives no shift until one is chosen, or one of the song's singers has a
// range.
pub spec fn is_listed_verdict(db: State, song_id: Str, status: Status, shift: Shift?) -> Bool {
  parts = db.songs.row(song_id)?.arrangement.parts else return false
  if has_a_range(db, song_id, parts) or saved_choice(db, song_id) is not none {
    return is_verdict(db, song_id, status, shift)
  }

  status == status_of(db, song_id, parts) and shift is none
}

pub spec fn is_ready_at(db: State, song_id: Str, shift: Shift) -> Bool {
  parts = db.songs.row(song_id)?.arrangement.parts else return false
  status_of(db, song_id, parts) is :ready and works(db, song_id, parts, shift)
}

pub spec fn is_her_part(db: State, song_id: Str, singer_id: Str, name: Str, range: Range) -> Bool {
  parts = db.songs.row(song_id)?.arrangement.parts else return false
  any part in parts {
    db.assignments.row((song_id, singer_id)) == part.id
      and part.name == name
      and part.range == range
  }
}

// What share/fit.stet works out from the sections is true of the saved rows.
pub spec fn stand_for_rows(sections: [Section], db: State, song_id: Str, parts: [Part]) -> Bool {
  is_best_shift(db, song_id, parts, fit.suggested_shift(sections))
    and (every shift: Int {
      fit.suits_everyone(sections, shift) == works(db, song_id, parts, shift)
    })
    and fit.status(sections) == status_of(db, song_id, parts)
    and fit.has_known_range(sections) == has_a_range(db, song_id, parts)
}

pub proof fn gathered_sections_stand_for_rows(
  sections: [Section],
  db: State,
  song_id: Str,
  parts: [Part],
) {
  require parts.size >= 1

  claim if are_gathered(sections, db, song_id, parts) {
    stand_for_rows(sections, db, song_id, parts)
  }

  if not are_gathered(sections, db, song_id, parts) { return }
  prove every shift: Int {
    fit.suits_everyone(sections, shift) == works(db, song_id, parts, shift)
  }

  prove is_fully_cast(db, song_id, parts) == every section in sections { section.singers.size >= 1 }
  prove lacks_a_range(db, song_id, parts) == any section in sections {
    any singer in section.singers { singer.range is none }
  }
}

// The harm to rule out: a song is called ready on the strength of someone who has left, or in a key
// that one of its singers can't sing, whether that was suggested or chosen.
pub proof fn each_singer_can_sing_a_ready_song(
  db: State,
  song_id: Str,
  shift: Shift?,
  singer_id: Str,
) {
  require db.is_valid() and is_verdict(db, song_id, :ready, shift)
  require db.assignments.row((song_id, singer_id)) is not none

  claim db.roster.has(singer_id)
  claim shift is some(steps)
    and db.saved_range(singer_id) is some(voice)
    and db.songs.row(song_id) is some(song)
    and any part in song.arrangement.parts {
      db.assignments.row((song_id, singer_id)) == part.id
        and every note in part.range.low..=part.range.high {
          voice.low <= note + steps <= voice.high
        }
    }
}

// Another harm: two people read about one song, on the same screen or on different ones, and come
// to the rehearsal in different keys.
pub proof fn everyone_is_told_the_same_key(
  db: State,
  song_id: Str,
  one: (Status, Shift?),
  other: (Status, Shift?),
) {
  require is_verdict(db, song_id, one.0, one.1)

  claim if is_verdict(db, song_id, other.0, other.1) { other == one }
  claim if is_listed_verdict(db, song_id, other.0, other.1) {
    other == one or (other.0 == one.0 and other.1 is none and saved_choice(db, song_id) is none)
  }
}
