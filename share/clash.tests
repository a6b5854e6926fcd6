import ./examples { sung_by }

fn pulls(sections: [Section]) -> List<Pull> { sections.map(section => pull(section, sections)) }

test "the parts that pull apart are named, and one that could go either way isn't" {
  (soprano, bass) = (sung_by("C4-G5", ["G3-F5"]), sung_by("E2-C4", ["F2-E4"]))
  expect pulls([soprano, sung_by("C4-C5", ["G3-F5"]), bass]) == [:down, :neither, :up]
}

test "a part that clashes with both sides is caught between them" {
  (soprano, bass) = (sung_by("C4-G5", ["G3-F5"]), sung_by("E2-C4", ["F2-E4"]))
  expect pulls([soprano, sung_by("C4-C5", ["C4-C5"]), bass]) == [:down, :between, :up]
}

test "parts that share a single shift don't clash" {
  expect pulls([sung_by("C4-G5", ["G3-F5"]), sung_by("G2-C4", ["F2-E4"])]) == [:neither, :neither]
}

test "a part that's too wide for its singer, or for two together, takes all the blame" {
  bass = sung_by("G2-C4", ["G2-C4"])
  expect pulls([sung_by("C4-G5", ["D4-F5"]), bass]) == [:torn, :neither]
  expect pulls([sung_by("C4-G5", ["D4-C6", "F3-F5"]), bass]) == [:torn, :neither]
}

test "the closest shift shares out the strain, and leans toward the written key" {
  expect closest_shift(Window { lowest: 1, highest: -3 }) == -1
  expect closest_shift(Window { lowest: -1, highest: -4 }) == -2
  expect stretch(Window { lowest: -1, highest: -4 }, -2) == 2
}

test "of two misses that ask as much, the nearest is the one closer to the written key" {
  // Up 1 and up 2 both leave one of them 2 out. So do down 1 and down 2 in the second song.
  expect nearest_miss([sung_by("C4-C5", ["E♭4-C6"]), sung_by("C3-C4", ["C2-C4"])])
    == Miss { shift: 1, stretch: 2 }
  expect nearest_miss([sung_by("C4-C5", ["C4-C6"]), sung_by("C3-C4", ["C2-A3"])])
    == Miss { shift: -1, stretch: 2 }
}
