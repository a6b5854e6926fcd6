test "a shifted key keeps its mode, and wraps around the octave" {
  expect SongKey.c_major.shifted(-2).label == "B♭ major"
  expect SongKey.b_major.shifted(1).label == "C major"
  expect SongKey.c_minor.shifted(-1).label == "B minor"
  expect SongKey.a_minor.shifted(16).label == "C♯ minor"
}

test "each key is named after its home note" (key: SongKey) {
  expect pitch.both_names(key.home_note()).contains("{key.label.cut(' ').0}4")
}
