import random
import ./examples { notes }
import ./pitch { Range }

// Each part is a name and a range, and each singer is a name, a range or "?", and her part if she
// has one. Gives the parts' singers, the status and the shift, or else why there's no cast.
fn propose(parts: Str, people: Str, kept: [Str] = [], left_out: [Str] = []) -> Text {
  var before = Lineup { written_key: none, parts: [], cast: Cast() }
  for id, line in parts.split_text(", ").list() {
    [name, range] = line.words().list() else panic("a part has a name and a range")
    before.parts.push(Part { id, name, range: notes(range) })
  }

  var singers = List<Singer>()
  for line in people.split_text(", ") {
    words = line.words().list()
    singers.push(Singer { ..examples.singer_with(words[1]), id: words[0], name: words[0] })
    if before.parts.first_where(it => it.name == words.get(2)) is some(part) {
      before.cast[words[0]] = part.id
    }
  }

  choices = Choices {
    kept: Set.of(before.parts.filter(it => kept.has(it.name)).map(it => it.id)),
    left_out: Set.of(left_out.map(name => Text(name))),
  }

  match for_song(before, singers, choices) {
    :found(idea) => {
      names = lineup.gather(before.parts, singers, idea.cast)
        .map(section => section.singers.map(it => it.name).sorted().join(" "))
      "{names.join(" | ")}: {idea.status.name} at {idea.shift}"
    }
    :kept_parts_have_no_key => "no key"
    :too_few_singers(filled, open) => "{filled} of {open}"
  }
}

const shenandoah = "Soprano D4-G5, Alto A3-B4, Bass G2-B3"

test "an uncast song gets everyone, as written" {
  expect propose(shenandoah, "Sue G3-F5, Ali F3-D5, Bob E2-E4, Tia C4-A5")
    == "Tia | Ali Sue | Bob: ready at 0"
}

test "singers stay on their parts, unless moving one lets more people sing" {
  group = "Sue G3-F5 Soprano, Ali F3-D5 Alto, Bob E2-E4 Bass"
  expect propose(shenandoah, "{group}, Tia C4-A5") == "Sue Tia | Ali | Bob: ready at -2"
  expect propose(shenandoah, "{group}, Tia C4-A5 Soprano, Lou A2-E4")
    == "Tia | Ali Sue | Bob Lou: ready at 2"
  expect propose(shenandoah, "{group}, Tia C4-A5 Soprano, Lou B2-E4")
    == "Sue Tia | Ali | Bob: ready at -2"
}

test "of two casts as near the written key, the downward one wins" {
  expect propose("Solo C4-C5", "Hi D4-D5, Lo B♭3-B♭4") == "Lo: ready at -2"
  expect propose("Solo C4-C5", "Hi D4-D5, Lo B♭3-B♭4", left_out: ["Lo"]) == "Hi: ready at 2"
}

test "voices go where they suit, but even parts come before the written key" {
  duet = "High E4-E5, Low C4-C5"
  expect propose(duet, "Ann C4-G5, Bea B3-F5, Cat A3-E5, Dee G3-E5")
    == "Ann Bea | Cat Dee: ready at 0"
  expect propose(duet, "Ann B3-G5, Bea G3-E♭5, Cat G3-D5, Dee G3-D5")
    == "Ann Bea | Cat Dee: ready at -1"
}

test "a kept part limits the key, and a singer with no range stays as she is" {
  group = "Sue G3-F5 Soprano, Ali F3-D5, Bob E2-E4, Tia C4-A5, Pia ? Alto, Una ?"
  expect propose(shenandoah, group, kept: ["Soprano"]) == "Sue | Ali Pia | Bob: needs_ranges at -2"
  expect propose(shenandoah, group, left_out: ["Ali"]) == "Tia | Pia Sue | Bob: needs_ranges at 0"
}

test "a singer with no range doesn't fill an open part, but her part can be kept" {
  expect propose("High E4-E5, Low C4-C5", "Ann C4-G5, Pia ? Low") == "1 of 2"
  expect propose("High E4-E5, Low C4-C5", "Ann C4-G5, Pia ? Low", kept: ["Low"])
    == "Ann | Pia: needs_ranges at 0"
  expect propose("Solo C4-C5", "Ann C4-G5, Pia ? Solo", kept: ["Solo"]) == "Pia: needs_ranges at 0"
}

test "an empty part can't be kept, and only a free singer can be left out" {
  group = "Sue G3-F5 Soprano, Ali F3-D5, Bob E2-E4, Pia ? Alto"
  expect propose(shenandoah, group, kept: ["Soprano", "Bass"], left_out: ["Sue", "Pia"])
    == "Sue | Ali Pia | Bob: needs_ranges at -2"
}

test "if no cast works, it says why" {
  group = "Sue G3-F5 Soprano, Ali F3-D5 Alto, Bob G2-E4 Bass"
  expect propose(shenandoah, "{group}, Tia C4-A5", left_out: ["Tia"]) == "2 of 3"
  expect propose(shenandoah, group) == "2 of 3"
  expect propose(shenandoah, group, kept: ["Bass"]) == "1 of 2"
  expect propose(shenandoah, "{group}, Tia C4-A5", kept: ["Soprano", "Bass"]) == "no key"
}

test "60 singers who can sing anything are spread over 24 parts, the same way each time" {
  parts = List.filled_by(24, i => "P{i} C4-C5").join(", ")
  people = List.filled_by(60, i => "S{i} C1-C7").join(", ")
  answer = propose(parts, people)
  (cast, standing) = answer.cut_text(": ")
  expect cast.split('|').list().map(names => names.words().list().size).sorted()
    == List.filled(12, 2) + List.filled(12, 3)
  expect standing == "ready at 0" and propose(parts, people) == answer
}

// ## Drawn songs, against a model that tries every cast and every shift
// It's written from the ticket's words, and calls none of the code that it's compared with.

data Person { voice: Range?, part: Int?, is_left_out: Bool }
data World { parts: List<Range>, is_kept: List<Bool>, people: List<Person> }

// Each person's part, if she has one.
type Seats = List<Int?>

// The notes are close together, so that casts often tie, and often just miss a key.
fn World.new(seed: Int) -> World {
  var rng = random.new(seed), world = World { parts: [], is_kept: [], people: [] }
  for _ in 0..=rng.below(3) {
    low = 60 + rng.below(6)
    world.parts.push(Range { low, high: low + rng.below(5) })
    world.is_kept.push(rng.below(4) == 0)
  }

  for _ in 0..rng.below(7) {
    (low, part) = (56 + rng.below(9), rng.below(world.parts.size + 2))
    world.people.push(Person {
      voice: if rng.below(7) > 0 { Range { low, high: low + 2 + rng.below(8) } } else { none },
      part: if part < world.parts.size { part } else { none },
      is_left_out: rng.below(8) == 0,
    })
  }

  world
}

fn World.open_parts(self) -> List<Int> {
  List
    .filled_by(@parts.size, j => j)
    .filter(j => not @is_kept[j] or @people.all(person => person.part != j))
}

fn World.places_for(self, person: Person) -> Seats {
  open = @open_parts()
  if person.voice is none or (person.part is some(j) and not open.has(j)) { return [person.part] }
  var places: Seats = [none]
  if not person.is_left_out { places += open.map(j => some(j)) }
  places
}

// Every cast that respects the choices.
fn World.casts(self) -> List<Seats> {
  var casts: List<Seats> = [[]]
  for person in @people {
    casts = casts.flat_map(seats => @places_for(person).map(place => seats + [place]))
  }

  casts
}

// The voice and the part of everyone who sings and has a range.
fn World.singing(self, seats: Seats) -> List<(Range, Int)> {
  List.filled_by(seats.size, i => i).filter_map(i => some((try @people[i].voice, try seats[i])))
}

fn World.shift(self, seats: Seats) -> Int? {
  singing = @singing(seats)
  for size in 0..16 {
    for shift in [-size, size] {
      is_in_range = singing.all(((voice, j)) => {
        voice.low <= @parts[j].low + shift and @parts[j].high + shift <= voice.high
      })

      if is_in_range { return shift }
    }
  }

  none
}

fn World.sizes(self, seats: Seats) -> List<Int> {
  singing = @singing(seats)
  @open_parts().map(j => singing.count(it => it.1 == j))
}

// The ticket's five tests, with the best cast least. It's none if the cast doesn't work.
fn World.rank(self, seats: Seats) -> List<Int>? {
  (shift, sizes, singing) = (try @shift(seats), @sizes(seats), @singing(seats))
  if sizes.has(0) { return none }
  staying = List.filled_by(seats.size, i => i).count(i => {
    @people[i].voice is not none and seats[i] is not none and seats[i] == @people[i].part
  })

  distance = singing.sum(((voice, j)) => {
    (Int(voice.low) + voice.high - (@parts[j].low + shift) - (@parts[j].high + shift)).abs()
  })

  [-singing.size, -staying, sizes.sum(size => size * size), shift.abs(), shift, distance]
}

// Asks the real code. The parts' ids aren't their positions.
fn World.outcome(self, chosen_shift: Shift? = none) -> Outcome {
  var before = Lineup { written_key: none, chosen_shift, parts: [], cast: Cast() }
  var choices = Choices {}
  for j, range in @parts {
    before.parts.push(Part { id: 9 - j, name: "Part {j}", range })
    if @is_kept[j] { choices.kept.add(9 - j) }
  }

  for i, person in @people {
    if person.part is some(j) { before.cast["{i}"] = 9 - j }
    if person.is_left_out { choices.left_out.add("{i}") }
  }

  singers =
    List.filled_by(@people.size, i => Singer { id: "{i}", name: "Sam", range: @people[i].voice })
  for_song(before, singers, choices)
}

fn World.seats_in(self, idea: Proposal) -> Seats {
  List.filled_by(@people.size, i => idea.cast.get("{i}").map(id => 9 - id))
}

// Returns which kind of answer it was.
fn World.compare(self) -> Str {
  casts = @casts()
  best = casts.filter_map(seats => @rank(seats)).min()
  with_a_key = casts.filter(seats => @shift(seats) is not none)
  match @outcome() {
    :found(idea) => {
      seats = @seats_in(idea)
      expect casts.has(seats) and idea.cast.size == seats.count(it => it is not none)
      expect best is not none and @rank(seats) == best and idea.shift == @shift(seats)
      is_known = idea.cast.size == @singing(seats).size
      expect idea.status == if is_known { Status.ready } else { :needs_ranges }
      idea.status.name
    }
    :kept_parts_have_no_key => {
      expect with_a_key.is_empty()
      "no key"
    }
    :too_few_singers(filled, open) => {
      expect best is none and open == @open_parts().size
      expect filled == with_a_key.map(seats => @sizes(seats).count(size => size > 0)).max()
      "too few"
    }
  }
}

test "in 1,500 songs, the proposal is as good as the best of all casts" {
  set_time_limit(5m)
  var kinds = Map<Text, Int>()
  for seed in 0..1_500 { kinds.increment(World(seed).compare()) }
  expect kinds.size == 4 and kinds.all((_, count) => count >= 40)
}

// `stet test --for` keeps drawing new ones.
test "in any drawn song, the proposal is as good as the best of all casts" (seed: u32) {
  _ = World(seed).compare()
}

test "a chosen shift makes no difference to the cast, and is given if that can sing it" (
  seed: u32,
) {
  world = World(seed)
  plain = world.outcome()
  for chosen in -4..=4 {
    :found(idea) = world.outcome(chosen_shift: chosen) else {
      expect world.outcome(chosen_shift: chosen) == plain
      continue
    }

    can_sing = world.singing(world.seats_in(idea)).all(((voice, j)) => {
      voice.low <= world.parts[j].low + chosen and world.parts[j].high + chosen <= voice.high
    })

    expect plain is :found(usual)
      and idea.cast == usual.cast
      and idea.shift == if can_sing { chosen } else { usual.shift }
  }
}

// ## A whole group, which has too many casts to try

fn World.of_group(seed: Int) -> World {
  var rng = random.new(seed), world = World { parts: [], is_kept: [], people: [] }
  for _ in 0..6 {
    low = 58 + rng.below(10)
    world.parts.push(Range { low, high: low + rng.below(6) })
    world.is_kept.push(false)
  }

  for _ in 0..16 {
    (low, part) = (52 + rng.below(14), rng.below(18))
    world.people.push(Person {
      voice: Range { low, high: low + 6 + rng.below(12) },
      part: if part < 6 { part } else { none },
      is_left_out: false,
    })
  }

  world
}

test "in a group of 16, no move or swap improves on the proposal, and nor does another order" {
  set_time_limit(5m)
  for seed in 0..60 {
    world = World.of_group(seed)
    seats = world.proposed_seats()
    best = world.rank(seats) else panic("a proposal works")
    for i in 0..16 {
      for part in 0..6 {
        var moved = copy seats
        moved[i] = part
        expect (world.rank(moved) else best) >= best
      }

      for j in 0..i {
        var swapped = copy seats
        swapped.swap(i, j)
        expect (world.rank(swapped) else best) >= best
      }
    }

    reversed = World { ..world, people: world.people.reversed() }
    expect reversed.rank(reversed.proposed_seats()) == best
  }
}

fn World.proposed_seats(self) -> Seats {
  :found(idea) = @outcome() else panic("each of these groups has a cast")
  @seats_in(idea)
}
