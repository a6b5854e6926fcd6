import ./examples { notes, singer_with }

fn parts_of(ranges: [Str]) -> List<Part> {
  List.filled_by(ranges.size, i => Part { id: i, name: ranges[i], range: notes(ranges[i]) })
}

// Gives each voice's part, by its position, or how many parts can be filled. `now` is in the same
// form, and "-" is no part.
fn find(parts: [Str], voices: [Str], now: Str = "", window: Window = Window {}) -> Text {
  singers = List.filled_by(voices.size, i => Singer { ..singer_with(voices[i]), id: "{i}" })
  var present = Cast()
  for i, word in now.words().list() {
    if word.to_int() is some(part_id) { present["{i}"] = part_id }
  }

  match best_cast(parts_of(parts), singers, present, window) {
    :best(cast, _) => singers.map(it => cast.get(it.id).map(id => "{id}") else "-").join(" ")
    :short(filled) => "only {filled}"
  }
}

const as_written = Window { lowest: 0, highest: 0 }

test "a part isn't given a singer whom another can't do without" {
  expect find(["C4-C5", "E4-E5"], ["C4-E5", "C4-C5"], now: "0 -") == "1 0"
}

test "the parts that can be filled are counted at one shift, with one part for each singer" {
  expect find(["C4-C5", "C4-C5", "C4-C5"], ["C1-C7", "C1-C7"]) == "only 2"
  expect find(["C4-C5", "C3-C4"], ["D4-D5", "C3-C4", "C3-C4"]) == "only 1"
  expect find(["C4-C5"], ["C4-B4"]) == "only 0" and find(["C4-C5"], []) == "only 0"
}

test "a shift that lets more people sing doesn't count if it leaves a part empty" {
  expect find(["C4-C5", "C2-C3"], ["C4-C5", "C2-C3", "D4-D5", "D4-D5", "D4-D5"]) == "0 1 - - -"
}

test "shifts have no limit but the window" {
  expect find(["C1-C1"], ["C7-C7"]) == "0" and find(["C7-C7"], ["C1-C1"]) == "0"
  expect find(["C4-C5"], ["D4-D5"], window: as_written) == "only 0"
}

test "one more singer counts for more than staying on a part" {
  expect find(["C4-C5", "C3-C4"], ["C4-C5", "C3-C6"], now: "0 1") == "0 1"

  // All three can sing an octave up, where the first has to move and the second needn't.
  expect find(["C4-C5", "C3-C4"], ["C4-C5", "C3-C6", "C5-C6"], now: "0 1 -") == "1 1 0"
}

test "staying on a part counts for more than even parts, however uneven" {
  voices = List.filled<Str>(40, "C1-C7")
  now = "{"0 ".repeat(39)}1"
  expect find(["C4-C5", "C4-C5"], voices, now: now) == now
}

test "even parts count for more than suiting voices, however badly" {
  expect find(["C1-C1", "C5-C5"], ["C1-C1", "C5-C5", "C5-C5", "C1-C7"], window: as_written)
    == "0 1 1 0"
}

test "voices go to the parts that suit them, to the half semitone" {
  expect find(["C4-C5", "C4-C♯5"], ["B3-D5", "B3-C♯5"], window: as_written) == "1 0"
  expect find(["C4-C5", "C4-C♯5"], ["B3-C♯5", "B3-D5"], window: as_written) == "0 1"
}
