import ./examples { singer_with, sung_by }
import ./pitch { Range }

// Writes each piece of advice as its moves and its shift, with 0 for leaving the song.
fn advise(sections: [Section], spare: [Str], chosen: Shift? = none) -> List<Text> {
  available = sections.flat_map(it => it.singers) + spare.map(singer_with)
  for_song(sections, available, chosen).map(advice => {
    moves = advice.moves.map(move => "{move.singer.name} to {move.to else 0}")
    "{moves.join(", ")}: {advice.shift}"
  })
}

test "an empty part is offered to those who leave a key, the smallest shift first" {
  sections = [sung_by("C4-C5", [], id: 1), sung_by("C3-C4", ["A2-E4"], id: 2)]
  expect advise(sections, ["D4-G5", "G3-B♭4", "G3-D5", "G4-C6", "?"])
    == ["G3-D5 to 1: 0", "G3-B♭4 to 1: -2", "D4-G5 to 1: 2"]
}

test "advice that suits the chosen shift promises that, and comes before a smaller one" {
  sections = [sung_by("C4-C5", [], id: 1), sung_by("C3-C4", ["A2-E4"], id: 2)]
  expect advise(sections, ["D4-G5", "G3-B♭4", "G3-D5"], chosen: 4)
    == ["D4-G5 to 1: 4", "G3-D5 to 1: 0", "G3-B♭4 to 1: -2"]
}

test "two singers who have each other's parts are told to swap" {
  sections = [sung_by("C4-C5", ["C3-C4"], id: 1), sung_by("C3-C4", ["C4-C5"], id: 2)]
  expect advise(sections, []) == ["C3-C4 to 2, C4-C5 to 1: 0"]
}

test "no advice empties a part, or changes a song that's ready" {
  expect advise([sung_by("C4-C5", ["C4-G4"], id: 1), sung_by("C4-E4", [], id: 2)], []).is_empty()
  expect advise([sung_by("C4-C5", ["G3-B4"], id: 1)], ["C4-C5"]).is_empty()
}

test "moving a singer is advised before dropping her" {
  sections = [sung_by("C4-C5", ["C4-C5", "A2-E4"], id: 1), sung_by("C3-C4", ["C3-C4"], id: 2)]
  expect advise(sections, []) == ["A2-E4 to 2: 0", "A2-E4 to 0: 0"]
}

test "advice that gets a song ready comes before a smaller shift that doesn't" {
  sections = [sung_by("C4-C5", ["G3-G5", "D3-E4"], id: 1), sung_by("C3-C4", [], id: 2)]
  expect advise(sections, []) == ["D3-E4 to 2: 2", "D3-E4 to 0: 0", "G3-G5 to 0: -8"]
  expect advise(sections + [sung_by("D3-D4", ["C3-G4"], id: 3)], [])
    == ["D3-E4 to 2: 2", "D3-E4 to 3: 0", "D3-E4 to 0: 0"]
}

test "advice that only leaves a range to wait for comes before any that leaves a part empty" {
  sections = [
    sung_by("C4-C5", ["G3-G5", "D3-E4", "?"], id: 1),
    sung_by("C3-C4", [], id: 2),
    sung_by("D3-D4", ["C3-G4"], id: 3),
  ]
  expect advise(sections, []) == ["D3-E4 to 2: 2", "D3-E4 to 3: 0", "D3-E4 to 0: 0"]
}

test "a part isn't emptied to fill another that has the same name" {
  sections = [sung_by("C4-C5", ["C4-G4"], id: 1), sung_by("C4-C5", [], id: 2)]
  expect advise(sections, []).is_empty()
}

// ## Drawn casts, against a model that tries every other cast and every shift

// The notes are close together, so that a song often has a key, and often just misses one.
type Step = Int where 0 <= it <= 5
data DrawnRange { start: Step, width: Step }

fn DrawnRange.as_part(self) -> Range { Range { low: 60 + @start, high: 60 + @start + @width } }
fn DrawnRange.as_voice(self) -> Range { Range { low: 59 + @start, high: 62 + @start + @width } }

// A place is the position of a part. One beyond the last part is out of the song.
type Place = Int where 0 <= it <= 3
data DrawnSinger { voice: DrawnRange?, place: Place }

type NearShift = Int where -4 <= it <= 4

data DrawnSong { parts: List<DrawnRange>, singers: List<DrawnSinger>, chosen: NearShift? }
  where 1 <= parts.size <= 3 and singers.size <= 5

// Each singer's part, if she has one.
type Cast = List<Int?>

fn DrawnSong.cast(self) -> Cast {
  @singers.map(it => if it.place < @parts.size { some(Int(it.place)) } else { none })
}

fn DrawnSong.works(self, cast: Cast, shift: Int) -> Bool {
  for i, singer in @singers {
    voice = singer.voice?.as_voice() else continue
    part = @parts[cast[i] else continue].as_part()
    if part.low + shift < voice.low or part.high + shift > voice.high { return false }
  }

  true
}

fn DrawnSong.shift(self, cast: Cast) -> Int? {
  if @chosen is some(chosen) and @works(cast, chosen) { return chosen }
  for size in 0..20 {
    if @works(cast, -size) { return -size }
    if @works(cast, size) { return size }
  }

  none
}

fn DrawnSong.status(self, cast: Cast) -> Status {
  if @shift(cast) is none { return :no_key }
  for part in 0..@parts.size {
    if not cast.has(part) { return :needs_singers }
  }

  for i, singer in @singers {
    if cast[i] is not none and singer.voice is none { return :needs_ranges }
  }

  :ready
}

// Each cast that's one move or one swap away, among the singers who have a range.
fn DrawnSong.nearby_casts(self) -> List<Cast> {
  now = @cast()
  var casts = List<Cast>()
  for i, singer in @singers {
    if singer.voice is none { continue }
    for part in 0..=@parts.size {
      var moved = copy now
      moved[i] = if part < @parts.size { part } else { none }
      casts.push(moved)
    }

    for j in 0..i {
      if @singers[j].voice is none { continue }
      var swapped = copy now
      swapped.swap(i, j)
      casts.push(swapped)
    }
  }

  casts
}

fn DrawnSong.is_helped_by(self, cast: Cast) -> Bool {
  now = @cast()
  empties = now.any(part => part is not none and not cast.has(part))
  fills = cast.any(part => part is not none and not now.has(part))
  @shift(cast) is not none and not empties and (fills or @shift(now) is none)
}

data Outcome { cast: Cast, status: Status, shift: Int? }

// Asks the real code, and gives the cast that each piece of advice leads to, with its promise.
fn DrawnSong.advised(self) -> List<Outcome> {
  now = @cast()
  singers = List.filled_by(@singers.size, i => Singer {
    id: "{i}",
    name: "Sam",
    range: @singers[i].voice?.as_voice(),
  })

  sections = List.filled_by(@parts.size, part => Section {
    id: part,
    name: "Part {part}",
    range: @parts[part].as_part(),
    singers: singers.filter(it => now[number_of(it)] == part),
  })

  for_song(sections, singers, @chosen).map(advice => {
    var cast = copy now
    for move in advice.moves { cast[number_of(move.singer)] = move.to }
    Outcome { cast, status: advice.status, shift: advice.shift }
  })
}

fn number_of(singer: Singer) -> Int { singer.id.to_int() else panic("ids are numbers here") }

fn DrawnSong.rank(self, outcome: Outcome) -> (Int, Bool, Bool, Int, Int) {
  now = @cast()
  drops = List.filled_by(now.size, i => now[i] is not none and outcome.cast[i] is none).has(true)
  shift = outcome.shift else panic("advice has a key")
  (Int(outcome.status), drops, @chosen != shift, shift.abs(), shift)
}

test "the advice is each move or swap that helps, once, and the best first" (song: DrawnSong) {
  helpful = song.nearby_casts()
    .filter(cast => song.is_helped_by(cast))
    .map(cast => Outcome { cast, status: song.status(cast), shift: song.shift(cast) })
  advised = song.advised()
  expect advised.size == helpful.size
  for outcome in helpful { expect advised.has(outcome) }
  for i in 1..advised.size { expect song.rank(advised[i - 1]) <= song.rank(advised[i]) }
}
