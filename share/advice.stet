// Small changes of cast that would fill an empty part, or bring back a key.
import ./arrangement { PartId }
import ./fit { Section, Shift, Singer, Status }

// `to` is none if she leaves the song.
pub data Move { singer: Singer, to: PartId? }

// Some moves, and how the song would stand after them.
pub data Advice { moves: List<Move>, status: Status, shift: Shift }

// The best comes first: it gets the song ready, drops nobody, and stays near the written key.
pub fn for_song(sections: [Section], available: [Singer]) -> List<Advice> {
  if fit.status(sections) is :ready | :needs_ranges { return [] }

  // A singer with no range would seem to suit any part.
  known = available.filter(singer => singer.range is not none)
  changes = single_moves(sections, known) + swaps(sections, known)
  changes
    .filter_map(moves => advice_if_helpful(sections, moves))
    .sorted_by(
      it => (Int(it.status), it.moves.count(move => move.to is none), it.shift.abs(), it.shift)
    )
}

fn single_moves(sections: [Section], singers: [Singer]) -> List<List<Move>> {
  var changes = List<List<Move>>()
  for singer in singers {
    changes.push([Move { singer, to: none }])
    for section in sections { changes.push([Move { singer, to: section.id }]) }
  }

  changes
}

// If one of the two has no part, she takes the other's place.
fn swaps(sections: [Section], singers: [Singer]) -> List<List<Move>> {
  parts = singers.map(singer => fit.section_of(sections, singer.id)?.id)
  var changes = List<List<Move>>()
  for i in 0..singers.size {
    for j in i + 1..singers.size {
      if parts[i] == parts[j] { continue }
      changes.push([
        Move { singer: singers[i], to: parts[j] },
        Move { singer: singers[j], to: parts[i] },
      ])
    }
  }

  changes
}

fn advice_if_helpful(sections: [Section], moves: [Move]) -> Advice? {
  recast = sections.map(section => after_moves(section, moves))
  shift = try fit.suggested_shift(recast)
  (was_empty, now_empty) = (fit.empty_parts(sections), fit.empty_parts(recast))
  if now_empty.any(name => not was_empty.has(name)) { return none }
  if now_empty == was_empty and fit.status(sections) is not :no_key { return none }
  Advice { moves, status: fit.status(recast), shift }
}

fn after_moves(section: Section, moves: [Move]) -> Section {
  staying = section.singers.filter(singer => moves.all(move => move.singer.id != singer.id))
  arriving = moves.filter(move => move.to == section.id).map(move => move.singer)
  Section { ..section, singers: staying + arriving }
}
