test "middle C is C4, and an octave's number changes at C" {
  expect [24, 59, 60, 69, 70, 96].map(note_name) == ["C1", "B3", "C4", "A4", "B♭4", "C7"]
}

test "only a black key has two names" {
  expect both_names(61) == "C♯4 / D♭4" and both_names(56) == "A♭3 / G♯3"
  expect both_names(64) == "E4"
}

test "a shift moves both ends of a range" {
  expect Range { low: 55, high: 74 }.label() == "G3–D5"
  expect Range { low: 55, high: 74 }.label(shift: -3) == "E3–B4"
}
