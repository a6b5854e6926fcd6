// The song book as everyone reads it. A song's key is worked out afresh each time, so it can't fall
// behind a corrected part or a changed range.
import extra/text_order
import server/backend { User }
import ../share/arrangement { Arrangement }
import ../share/fit { Section, Shift, Singer, Status }
import ./access
import ./account
import ./roster
import ./state { State }

pub data Song {
  id: Text,
  arrangement: Arrangement,
  sections: List<Section>,
  available: List<Singer>,  // all of this year's singers
  status: Status,
  suggested_shift: Shift?,
  changed_by: Text,
  changed_at: Moment,
  may_edit: Bool,
  may_delete: Bool,
  may_cast: Bool,
}

export query song(user: User, db: State, id: Text) -> Song {
  saved = access.song(db, user, id, :read)
  sections = sections_of(db, user, id, saved.arrangement)
  Song {
    id,
    arrangement: saved.arrangement,
    status: fit.status(sections),
    suggested_shift: fit.suggested_shift(sections),
    sections,
    available: roster.singing(db, user).map(member => member.singer),
    changed_by: account.name_of(db, saved.changed_by),
    changed_at: saved.changed_at,
    may_edit: access.may_arrange(user),
    may_delete: access.may_delete(user, saved),
    may_cast: access.may_direct(user),
  }
}

fn sections_of(db: State, user: User, song_id: Str, written: Arrangement) -> List<Section> {
  var cast = db.assignments.all()
    .under(song_id)
    .map(row => (row.value(), roster.singer(db, user, row.key().1)))
  text_order.sort_by(edit cast, ((_, assigned)) => assigned.name)
  written.parts.map(part => Section {
    id: part.id,
    name: part.name,
    range: part.range,
    singers: cast.filter(((part_id, _)) => part_id == part.id).map(((_, assigned)) => assigned),
  })
}
