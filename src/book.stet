// The song book as everyone reads it. A song's key is worked out afresh each time, so it can't fall
// behind a corrected part or a changed range.
import fields
import extra/text_order
import server/backend { User }
import ../share/arrangement { Arrangement, Part, PartId }
import ../share/clash
import ../share/fit { Section, Shift, Singer, Status }
import ../share/key_choice { KeyChoice }
import ../share/keys { SongKey }
import ../share/pitch { Range }
import ./access
import ./account
import ./book_spec {
  are_gathered, is_her_part, is_listed_verdict, is_suggestion, is_verdict, saved_choice,
}
import ./roster
import ./state { State }

// How a song stands with its present cast. `shift` is the one to sing it at.
pub data Standing { sections: List<Section>, status: Status, shift: Shift? }

pub fn standing_of(db: State, user: User, song_id: Str, saved: state.Song) -> Standing {
  claim if db.is_valid() and db.songs.row(song_id) == saved {
    is_verdict(db, song_id, result.status, result.shift)
  }

  sections = sections_of(db, user, song_id, saved.arrangement)
  Standing {
    status: fit.status(sections),
    shift: fit.sung_shift(sections, saved.key_choice.shift),
    sections,
  }
}

pub data Song {
  id: Text,
  arrangement: Arrangement,
  sections: List<Section>,
  available: List<Singer>,  // all of this year's singers
  status: Status,
  shift: Shift?,  // the one to sing it at
  suggested_shift: Shift?,
  key_choice: KeyChoice,
  changed_by: Text,
  changed_at: Moment,
  may_edit: Bool,
  may_delete: Bool,
  may_cast: Bool,
  may_choose_key: Bool,
}

export query song(user: User, db: State, id: Text) -> Song {
  claim succeeds == db.songs.has(id)
  claim if succeeds and db.is_valid() {
    is_verdict(db, id, result.status, result.shift)
      and is_suggestion(db, id, result.suggested_shift)
      and db.songs.row(id)?.key_choice == result.key_choice
      and db.songs.row(id)?.arrangement == result.arrangement
      and are_gathered(result.sections, db, id, result.arrangement.parts)
  }

  saved = access.song(db, user, id, :read)
  Standing { sections, status, shift } = take standing_of(db, user, id, saved)
  Song {
    id,
    arrangement: saved.arrangement,
    status,
    shift,
    suggested_shift: fit.suggested_shift(sections),
    key_choice: saved.key_choice,
    sections,
    available: roster.singing(db, user).map(member => member.singer),
    changed_by: account.name_of(db, saved.changed_by),
    changed_at: saved.changed_at,
    may_edit: access.may_arrange(user),
    may_delete: access.may_delete(user, saved),
    may_cast: access.may_direct(user),
    may_choose_key: access.may_direct(user),
  }
}

// A song's line in the table of contents.
pub data Entry {
  key id: Text,
  title: Text,
  credit: Text,
  written_key: SongKey?,
  status: Status,
  shift: Shift?,  // It's also none while it's too early for a key.
  chosen_shift: Shift?,
  holdups: List<Text>,  // the names of the parts or the singers that the status is about
  my_part: Text?,
}

pub Entry is fields.Fields

spec fn Entry.is_right(self, db: State) -> Bool {
  is_listed_verdict(db, @id, @status, @shift) and @chosen_shift == saved_choice(db, @id)
}

export query contents(user: User, db: State) -> List<Entry> {
  claim succeeds and every id: Text {
    db.songs.has(id) == any listed in result { listed.id == id }
  }

  claim if succeeds and db.is_valid() {
    every listed in result { listed.is_right(db) }
  }

  var entries = db.songs.all().keys().map(id => entry(db, user, id))
  spec unsorted = entries
  text_order.sort_by(edit entries, it => it.title)
  prove every listed in entries { unsorted.has(listed) }

  entries
}

fn entry(db: State, user: User, id: Str) -> Entry {
  claim succeeds == db.songs.has(id)
  claim if succeeds { result.id == id }
  claim if succeeds and db.is_valid() { result.is_right(db) }

  saved = access.song(db, user, id, :read)
  (written, chosen_shift) = (saved.arrangement, saved.key_choice.shift)
  Standing { sections, status, shift } = standing_of(db, user, id, saved)
  Entry {
    id,
    title: written.title,
    credit: written.credit,
    written_key: written.written_key,
    status,
    shift: if fit.is_too_early_for_key(sections, chosen_shift) { none } else { shift },
    chosen_shift,
    holdups: holdups(sections, status),
    my_part: fit.section_of(sections, user.id)?.name,
  }
}

fn holdups(sections: [Section], status: Status) -> List<Text> {
  match status {
    :ready => []
    :needs_ranges => fit.singers_with_no_range(sections)
    :needs_singers => fit.empty_parts(sections)
    :no_key => sections.filter(it => clash.pull(it, sections) is not :neither).map(it => it.name)
  }
}

pub data MyPart {
  key song_id: Text,
  title: Text,
  written_key: SongKey?,
  status: Status,
  shift: Shift?,
  chosen_shift: Shift?,
  nearest_miss: Shift?,  // if the song has no key
  name: Text,
  range: Range,  // as written
}

spec fn MyPart.is_right(self, db: State, user: User) -> Bool {
  is_verdict(db, @song_id, @status, @shift)
    and @chosen_shift == saved_choice(db, @song_id)
    and is_her_part(db, @song_id, user.id, @name, @range)
}

export query my_parts(user: User, db: State) -> List<MyPart> {
  claim if db.is_valid() {
    succeeds and every part in result { part.is_right(db, user) }
  }

  claim every id: Text {
    if succeeds and db.assignments.has((id, user.id)) {
      any part in result { part.song_id == id }
    }
  }

  var parts = db.songs_sung_by(user.id).map(song_id => my_part(db, user, song_id))
  text_order.sort_by(edit parts, it => it.title)
  parts
}

fn my_part(db: State, user: User, song_id: Str) -> MyPart {
  claim succeeds == db.songs.has(song_id)
  claim if succeeds { result.song_id == song_id }
  claim if succeeds and db.is_valid() { result.is_right(db, user) }

  saved = access.song(db, user, song_id, :read)
  Standing { sections, status, shift } = standing_of(db, user, song_id, saved)
  section =
    fit.section_of(sections, user.id) else panic("every assignment is to a part that exists")
  MyPart {
    song_id,
    title: saved.arrangement.title,
    written_key: saved.arrangement.written_key,
    status,
    shift,
    chosen_shift: saved.key_choice.shift,
    nearest_miss: if status is :no_key { clash.nearest_miss(sections).shift } else { none },
    name: section.name,
    range: section.range,
  }
}

pub fn sections_of(db: State, user: User, song_id: Str, written: Arrangement) -> List<Section> {
  claim if db.is_valid() { are_gathered(result, db, song_id, written.parts) }
  claim if db.is_valid() { book_spec.stand_for_rows(result, db, song_id, written.parts) }

  cast = cast_of(db, user, song_id)
  sections = written.parts.map(part => Section {
    id: part.id,
    name: part.name,
    range: part.range,
    singers: cast.filter(it => it.part_id == part.id).map(it => it.singer),
  })

  proof book_spec.gathered_sections_stand_for_rows(sections, db, song_id, written.parts)
  sections
}

data Assigned { singer: Singer, part_id: PartId, sort_key: Text }

fn Assigned.new(take singer: Singer, part_id: PartId) -> Assigned {
  Assigned { sort_key: text_order.sort_key(singer.name), singer, part_id }
}

// Everyone who has a part in the song, in the order of their names.
fn cast_of(db: State, user: User, song_id: Str) -> List<Assigned> {
  claim result.all_distinct(it => it.singer.id)
  claim every assigned in result {
    db.assignments.row((song_id, assigned.singer.id)) == assigned.part_id
      and if db.is_valid() { assigned.singer.range == db.saved_range(assigned.singer.id) }
  }

  claim every singer_id: Text {
    if db.assignments.row((song_id, singer_id)) is not none {
      any assigned in result { assigned.singer.id == singer_id }
    }
  }

  rows = db.assignments_in(song_id)
  cast = rows.map(((key, part_id)) => Assigned(roster.singer(db, user, key.1), part_id))
  prove rows.all_distinct(((key, _)) => key)
  prove cast.all_distinct(it => it.singer.id)
  by_name(cast)
}

// A proof knows that this sort only reorders the list, and can't tell that of text_order's.
fn by_name(take cast: List<Assigned>) -> List<Assigned> {
  claim is_permutation(result, old cast)

  cast.sort_by(it => it.sort_key[..])
  cast
}
