// The song book as everyone reads it. A song's key is worked out afresh each time, so it can't fall
// behind a corrected part or a changed range.
import fields
import extra/text_order
import server/backend { User }
import ../share/arrangement { Arrangement }
import ../share/clash
import ../share/fit { Section, Shift, Singer, Status }
import ../share/keys { SongKey }
import ../share/pitch { Range }
import ./access
import ./account
import ./roster
import ./state { State }

pub data Song {
  id: Text,
  arrangement: Arrangement,
  sections: List<Section>,
  available: List<Singer>,  // all of this year's singers
  status: Status,
  suggested_shift: Shift?,
  changed_by: Text,
  changed_at: Moment,
  may_edit: Bool,
  may_delete: Bool,
  may_cast: Bool,
}

export query song(user: User, db: State, id: Text) -> Song {
  saved = access.song(db, user, id, :read)
  sections = sections_of(db, user, id, saved.arrangement)
  Song {
    id,
    arrangement: saved.arrangement,
    status: fit.status(sections),
    suggested_shift: fit.suggested_shift(sections),
    sections,
    available: roster.singing(db, user).map(member => member.singer),
    changed_by: account.name_of(db, saved.changed_by),
    changed_at: saved.changed_at,
    may_edit: access.may_arrange(user),
    may_delete: access.may_delete(user, saved),
    may_cast: access.may_direct(user),
  }
}

// A song's line in the table of contents.
pub data Entry {
  key id: Text,
  title: Text,
  credit: Text,
  written_key: SongKey?,
  status: Status,
  shift: Shift?,        // It's also none while no singer's range is known.
  holdups: List<Text>,  // the names of the parts or the singers that the status is about
  my_part: Text?,
}

pub Entry is fields.Fields

export query contents(user: User, db: State) -> List<Entry> {
  var entries = db.songs.all().keys().map(id => entry(db, user, id))
  text_order.sort_by(edit entries, it => it.title)
  entries
}

fn entry(db: State, user: User, id: Str) -> Entry {
  written = access.song(db, user, id, :read).arrangement
  sections = sections_of(db, user, id, written)
  Entry {
    id,
    title: written.title,
    credit: written.credit,
    written_key: written.written_key,
    status: fit.status(sections),
    shift: if fit.has_known_range(sections) { fit.suggested_shift(sections) } else { none },
    holdups: holdups(sections),
    my_part: fit.section_of(sections, user.id)?.name,
  }
}

fn holdups(sections: [Section]) -> List<Text> {
  match fit.status(sections) {
    :ready => []
    :needs_ranges => fit.singers_with_no_range(sections)
    :needs_singers => fit.empty_parts(sections)
    :no_key => sections.filter(it => clash.pull(it, sections) is not :neither).map(it => it.name)
  }
}

pub data MyPart {
  key song_id: Text,
  title: Text,
  written_key: SongKey?,
  status: Status,
  shift: Shift?,
  name: Text,
  range: Range,  // as written
}

export query my_parts(user: User, db: State) -> List<MyPart> {
  mine = db.assignments.all_with_key(it => it.singer, user.id).keys()
  var parts = mine.map(((song_id, _)) => my_part(db, user, song_id))
  text_order.sort_by(edit parts, it => it.title)
  parts
}

fn my_part(db: State, user: User, song_id: Str) -> MyPart {
  written = access.song(db, user, song_id, :read).arrangement
  sections = sections_of(db, user, song_id, written)
  section =
    fit.section_of(sections, user.id) else panic("every assignment is to a part that exists")
  MyPart {
    song_id,
    title: written.title,
    written_key: written.written_key,
    status: fit.status(sections),
    shift: fit.suggested_shift(sections),
    name: section.name,
    range: section.range,
  }
}

pub fn sections_of(db: State, user: User, song_id: Str, written: Arrangement) -> List<Section> {
  var cast = db.assignments.all()
    .under(song_id)
    .map(row => (row.value(), roster.singer(db, user, row.key().1)))
  text_order.sort_by(edit cast, ((_, assigned)) => assigned.name)
  written.parts.map(part => Section {
    id: part.id,
    name: part.name,
    range: part.range,
    singers: cast.filter(((part_id, _)) => part_id == part.id).map(((_, assigned)) => assigned),
  })
}
