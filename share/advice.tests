import ./examples { singer_with, sung_by }

// Writes each piece of advice as its moves and its shift, with 0 for leaving the song.
fn advise(sections: [Section], spare: [Str]) -> List<Text> {
  available = sections.flat_map(it => it.singers) + spare.map(singer_with)
  for_song(sections, available).map(advice => {
    moves = advice.moves.map(move => "{move.singer.name} to {move.to else 0}")
    "{moves.join(", ")}: {advice.shift}"
  })
}

test "an empty part is offered to those who leave a key, the smallest shift first" {
  sections = [sung_by("C4-C5", [], id: 1), sung_by("C3-C4", ["A2-E4"], id: 2)]
  expect advise(sections, ["D4-G5", "G3-B♭4", "G3-D5", "G4-C6", "?"])
    == ["G3-D5 to 1: 0", "G3-B♭4 to 1: -2", "D4-G5 to 1: 2"]
}

test "two singers who have each other's parts are told to swap" {
  sections = [sung_by("C4-C5", ["C3-C4"], id: 1), sung_by("C3-C4", ["C4-C5"], id: 2)]
  expect advise(sections, []) == ["C3-C4 to 2, C4-C5 to 1: 0"]
}

test "no advice empties a part, or changes a song that's ready" {
  expect advise([sung_by("C4-C5", ["C4-G4"], id: 1), sung_by("C4-E4", [], id: 2)], []).is_empty()
  expect advise([sung_by("C4-C5", ["G3-B4"], id: 1)], ["C4-C5"]).is_empty()
}

test "moving a singer is advised before dropping her" {
  sections = [sung_by("C4-C5", ["C4-C5", "A2-E4"], id: 1), sung_by("C3-C4", ["C3-C4"], id: 2)]
  expect advise(sections, []) == ["A2-E4 to 2: 0", "A2-E4 to 0: 0"]
}

test "a part isn't emptied to fill another that has the same name" {
  sections = [sung_by("C4-C5", ["C4-G4"], id: 1), sung_by("C4-C5", [], id: 2)]
  expect advise(sections, []).is_empty()
}
