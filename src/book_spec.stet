// What the book has to say about a song, in terms of the saved rows alone. The claims in book.stet
// use these definitions, and the code doesn't.
import ../share/arrangement { Part }
import ../share/fit { Section }
import ./state { State }

// `section` is `part`, with each singer who is assigned to it, her saved range, and nobody else.
spec fn is_gathered(section: Section, db: State, song_id: Str, part: Part) -> Bool {
  section.id == part.id and section.name == part.name and section.range == part.range
    and section.singers.all_distinct(singer => singer.id)
    and (every singer in section.singers {
      db.assignments.row((song_id, singer.id)) == part.id
        and singer.range == db.saved_range(singer.id)
    })
    and every singer_id: Text {
      if db.assignments.row((song_id, singer_id)) == part.id {
        any singer in section.singers { singer.id == singer_id }
      }
    }
}

pub spec fn are_gathered(sections: [Section], db: State, song_id: Str, parts: [Part]) -> Bool {
  sections.size == parts.size
    and every i in 0..parts.size { is_gathered(sections[i], db, song_id, parts[i]) }
}
