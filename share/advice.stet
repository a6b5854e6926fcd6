// Small changes of cast that would fill an empty part, or bring back a key.
import ./arrangement { PartId }
import ./fit { Section, Shift, Singer, Status }

// `to` is none if she leaves the song.
pub data Move { singer: Singer, to: PartId? }

// Some moves, and how the song would stand after them. `shift` is the one that it would be sung at.
pub data Advice { moves: List<Move>, status: Status, shift: Shift }

// ## What advice has to keep to
// The claims use these definitions, and the code doesn't.

spec fn sings_after(singer: Singer, section: Section, moves: [Move]) -> Bool {
  (any move in moves { move.singer == singer and move.to == section.id })
    or (section.singers.has(singer) and every move in moves { move.singer.id != singer.id })
}

// `after` is `before` once the moves are made, with its singers in any order.
spec fn is_recast(before: Section, moves: [Move], after: Section) -> Bool {
  after.range == before.range and every singer: Singer {
    after.singers.has(singer) == sings_after(singer, before, moves)
  }
}

spec fn are_recast(before: [Section], moves: [Move], after: [Section]) -> Bool {
  after.size == before.size and every i in 0..after.size { is_recast(before[i], moves, after[i]) }
}

spec fn is_sung_after(section: Section, moves: [Move]) -> Bool {
  any singer: Singer { sings_after(singer, section, moves) }
}

spec fn Advice.empties_no_part(self, sections: [Section]) -> Bool {
  every section in sections { section.singers.is_empty() or is_sung_after(section, @moves) }
}

// It brings back a key, or keeps one and fills a part.
spec fn Advice.helps(self, sections: [Section]) -> Bool {
  @status is not :no_key
    and (fit.status(sections) is :no_key or any section in sections {
      section.singers.is_empty() and is_sung_after(section, @moves)
    })
}

spec fn Advice.keeps_its_promise(self, sections: [Section], chosen: Shift?) -> Bool {
  every after: List<Section> {
    if are_recast(sections, @moves, after) {
      fit.status(after) == @status and fit.sung_shift(after, chosen) == @shift
    }
  }
}

spec fn only_moves(singers: [Singer], moves: [Move]) -> Bool {
  every move in moves { singers.has(move.singer) }
}

// ## Finding it

// The best comes first: it gets the song ready, drops nobody, suits the chosen shift, and stays
// near the written key.
pub fn for_song(sections: [Section], available: [Singer], chosen: Shift?) -> List<Advice> {
  claim every advice in result { advice.empties_no_part(sections) }
  claim every advice in result { advice.helps(sections) }
  claim every advice in result { advice.keeps_its_promise(sections, chosen) }
  claim every advice in result { advice.moves.all_distinct(move => move.singer.id) }
  claim every advice in result {
    every move in advice.moves { available.has(move.singer) and move.singer.range is not none }
  }

  if fit.status(sections) is :ready | :needs_ranges { return [] }

  // A singer with no range would seem to suit any part.
  known = available.filter(singer => singer.range is not none)
  changes = single_moves(sections, known) + swaps(sections, known)
  changes
    .filter_map(moves => advice_if_helpful(sections, moves, chosen))
    .sorted_by(
      it => (
        Int(it.status),
        it.moves.count(move => move.to is none),
        it.shift != chosen,
        it.shift.abs(),
        it.shift,
      )
    )
}

fn single_moves(sections: [Section], singers: [Singer]) -> List<List<Move>> {
  claim every moves in result { only_moves(singers, moves) }
  claim every moves in result { moves.all_distinct(move => move.singer.id) }

  var changes = List<List<Move>>()
  for singer in singers {
    changes.push([Move { singer, to: none }])
    for section in sections { changes.push([Move { singer, to: section.id }]) }
  }

  changes
}

// If one of the two has no part, she takes the other's place.
fn swaps(sections: [Section], singers: [Singer]) -> List<List<Move>> {
  claim every moves in result { only_moves(singers, moves) }
  claim every moves in result { moves.all_distinct(move => move.singer.id) }

  parts = singers.map(singer => fit.section_of(sections, singer.id)?.id)
  var changes = List<List<Move>>()
  for i in 0..singers.size {
    for j in i + 1..singers.size {
      if parts[i] == parts[j] { continue }
      changes.push([
        Move { singer: singers[i], to: parts[j] },
        Move { singer: singers[j], to: parts[i] },
      ])
    }
  }

  changes
}

fn advice_if_helpful(sections: [Section], moves: [Move], chosen: Shift?) -> Advice? {
  claim if result is some(advice) { advice.moves == moves }
  claim if result is some(advice) { advice.empties_no_part(sections) }
  claim if result is some(advice) { advice.helps(sections) }
  claim if result is some(advice) { advice.keeps_its_promise(sections, chosen) }

  recast = sections.map(section => after_moves(section, moves))
  shift = try fit.sung_shift(recast, chosen)
  var fills_a_part = false
  for i, section in sections {
    match (section.singers.is_empty(), recast[i].singers.is_empty()) {
      (false, true) => return none
      (true, false) => fills_a_part = true
      else => {}
    }
  }

  if not fills_a_part and fit.status(sections) is not :no_key { return none }
  prove every after: List<Section> {
    if are_recast(sections, moves, after) {
      fit.status(after) == fit.status(recast) and fit.sung_shift(after, chosen) == shift
    }
  } by {
    fit.order_of_singers_makes_no_difference(after, recast)
  }

  Advice { moves, status: fit.status(recast), shift }
}

fn after_moves(section: Section, moves: [Move]) -> Section {
  claim is_recast(section, moves, result)
  claim result.singers.is_empty() == not is_sung_after(section, moves)

  staying = section.singers.filter(singer => moves.all(move => move.singer.id != singer.id))
  arriving = moves.filter(move => move.to == section.id).map(move => move.singer)
  Section { ..section, singers: staying + arriving }
}
