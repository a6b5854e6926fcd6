// Who sings which part of a song.
import ./arrangement { Arrangement, Part, PartId }
import ./cast_spec
import ./fit { Section, Shift, Singer }
import ./keys { SongKey }

// Each singer's part, by her id. So nobody can have two.
pub type Cast = Map<Text, PartId>

// What a proposal starts from. It has no singer's name or range, since those may change harmlessly.
pub data Lineup {
  written_key: SongKey?,
  chosen_shift: Shift? = none,
  parts: List<Part>,
  cast: Cast,
}

pub fn Lineup.of(written: Arrangement, chosen_shift: Shift?, sections: [Section]) -> Lineup {
  claim result.parts == written.parts and result.written_key == written.written_key
  claim result.chosen_shift == chosen_shift
  claim every id, part_id in result.cast {
    any section in sections { section.id == part_id and section.has_singer(id) }
  }

  claim every section in sections {
    every singer in section.singers { result.cast.has(singer.id) }
  }

  var cast = Cast()
  for section in sections {
    for singer in section.singers { cast[singer.id] = section.id }
  }

  Lineup { written_key: written.written_key, chosen_shift, parts: written.parts, cast }
}

// The parts, each with those of `singers` whom the cast puts on it.
pub fn gather(parts: [Part], singers: [Singer], cast: Cast) -> List<Section> {
  claim every shift: Int {
    fit.suits_everyone(result, shift) == cast_spec.strains_nobody(cast, parts, singers, shift)
  }

  parts.map(part => Section {
    id: part.id,
    name: part.name,
    range: part.range,
    singers: singers.filter(singer => cast.get(singer.id) == part.id),
  })
}
