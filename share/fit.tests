import ./examples { sung_by }

test "a song stays as written if it can, and otherwise moves as little as it has to" {
  expect suggested_shift([sung_by("C4-C5", ["G3-G5"])]) == 0
  expect suggested_shift([sung_by("C4-C5", ["C4-C5"])]) == 0
  expect suggested_shift([sung_by("C4-C5", ["F3-B♭4"])]) == -2
  expect suggested_shift([sung_by("C4-C5", ["E♭4-A5"])]) == 3
  expect suggested_shift([sung_by("C7-C7", ["C1-C1"])]) == -72
}

test "every singer of every part counts" {
  sections = [sung_by("C4-G5", ["G3-A5", "G3-F5"]), sung_by("G2-C4", ["E2-E4"])]
  expect song_window(sections) == Window { lowest: -3, highest: -2 }
  expect suggested_shift(sections) == -2 and status(sections) is :ready
}

test "a chosen shift is sung while it suits everyone, and the suggestion otherwise" {
  sections = [sung_by("C4-G5", ["G3-F5", "?"]), sung_by("G2-C4", ["E2-E4"]), sung_by("C3-C4", [])]
  expect sung_shift(sections, -3) == -3 and sung_shift(sections, none) == -2
  expect sung_shift(sections, -4) == -2 and sung_shift(sections, -1) == -2
  expect sung_shift([sung_by("C4-C5", ["C4-B4"])], 0) is none
}

test "a song isn't ready with an empty part, an unknown range or no parts" {
  cast = sung_by("C4-C5", ["G3-G5"])
  expect status([cast, sung_by("C3-C4", [])]) is :needs_singers
  expect status([cast, sung_by("C3-C4", ["C3-C4", "?"])]) is :needs_ranges
  expect status([]) is :needs_singers
}

test "an empty part is reported before an unknown range" {
  expect status([sung_by("C4-C5", ["?"]), sung_by("C3-C4", [])]) is :needs_singers
}

test "each singer who is out of range counts once, even if she's out at both ends" {
  sections = [sung_by("C4-C5", ["D4-B4", "D4-C5", "C4-C5", "?"]), sung_by("C3-C4", ["C3-B3"])]
  expect count_out_of_range(sections, 0) == 3
}

test "a song that has no key says so, even while a part is empty" {
  expect status([sung_by("C4-C5", ["C4-B4"]), sung_by("C3-C4", [])]) is :no_key
}
