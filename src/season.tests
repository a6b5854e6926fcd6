// Plays a season of random changes, and after each one compares the server's answers with those of
// the plain model in model.tests.
import calls { Edit, Seen }
import random
import server/scenarios { TestClient }
import ../share/advice
import ../share/arrangement { Arrangement, Part }
import ../share/fit { Status }
import ../share/keys { SongKey }
import ../share/lineup { Lineup }
import ../share/pitch { Range }
import ../share/proposal { Choices }
import ./account { signed_in }
import ./book
import ./casting
import ./choosing
import ./group { move_parts }
import ./main { play }
import ./model { Model, Person, Song }
import ./people { id_of, invited }
import ./refusals { is_accepted }
import ./roster
import ./songs
import ./voices

with scenarios

// `weight` is how often a change is drawn. Casting has to outweigh all that undoes it, or no song
// would ever be ready.
table Change    | weight: Int {
  join          | 2
  invite        | 1
  withdraw      | 1
  disable       | 1
  enable        | 3
  rest          | 1
  come_back     | 4
  set_range     | 6
  add_song      | 2
  delete_song   | 1
  add_part      | 2
  remove_part   | 2
  correct_part  | 3
  reverse_parts | 1
  rewrite       | 4
  place         | 18
  take_off      | 1
  follow_advice | 3
  propose       | 3
  choose_key    | 8
  clear_key     | 1
}

type Season {
  rng: random.Rng,
  director: TestClient,
  arranger: TestClient,
  clients: Map<Text, TestClient> = Map(),  // of the singers who have joined, by id
  model: Model = Model {},
  turn: Int = 0,
  // the names of the changes that were made, and the statuses and kinds of key that came up
  seen: Set<Text> = Set(),
}

fn Season.new(seed: Int) -> Season {
  (director, (arranger, arranger_id)) = (signed_in("director"), invited("ari", :arranger))
  director.send(Server.roster.set_singing(arranger_id, false))
  Season { rng: random.new(seed), director, arranger }
}

fn Season.play_turns(edit self, count: Int) {
  changes = Change.all.flat_map(change => List.filled(change.weight, change))
  for turn in 0..count {
    @turn = turn
    change = match turn {
      0..=2 => Change.join
      3 => :add_song
      else => changes[@rng.below(changes.size)]
    }

    if not @make(change) { continue }
    @seen.add(change.name)
    @model.tidy_casts()
    @compare()
  }
}

// ## Making a change, both on the server and in the model
// Each of these returns false if the change has nothing to apply to.

fn Season.make(edit self, change: Change) -> Bool {
  match change {
    :join | :invite => @add_person(has_accepted: change is :join)
    :withdraw | :disable | :enable | :rest | :come_back | :set_range => @change_person(change)
    :add_song => @add_song()
    :delete_song => @delete_song()
    :add_part | :remove_part | :correct_part | :reverse_parts => @correct_song(change)
    :rewrite => @rewrite_song()
    :place | :take_off => @place(is_taken_off: change is :take_off)
    :follow_advice => @follow_advice()
    :propose => @apply_proposal()
    :choose_key | :clear_key => @set_key(is_cleared: change is :clear_key)
  }
}

// Names sort in another order than they're made in, and differ in case.
fn Season.new_name(edit self) -> Text { "{["a", "B", "c", "D"][@rng.below(4)]}{@turn.zero_pad(4)}" }

fn Season.add_person(edit self, has_accepted: Bool) -> Bool {
  name = @new_name()
  if has_accepted {
    if @clients.size >= 5 + @turn / 200 { return false }
    (client, id) = invited(name)
    @clients[id] = client
  } else {
    if @model.people.size > @clients.size { return false }
    @director.send(Server.people.invite(name, "{name.lower_ascii()}@example.com", :singer))
  }

  @model.people.push(Person { id: id_of(@director, name), name })
  true
}

fn Season.change_person(edit self, change: Change) -> Bool {
  if change is :withdraw {
    at = @model.people.find_where(it => not @clients.has(it.id)) else return false
    @director.send(Server.people.withdraw(@model.people.remove(at).id))
    return true
  }

  edit person = @model.people[@rng.below(@model.people.size)]
  match change {
    :disable => {
      @director.send(Server.people.set_disabled(person.id, true))
      person.is_disabled = true
      person.is_singing = false
    }
    :enable => {
      @director.send(Server.people.set_disabled(person.id, false))
      if person.is_disabled and @clients.has(person.id) {
        @clients[person.id] = signed_in(person.name)
      }

      person.is_disabled = false
    }
    :rest => {
      @director.send(Server.roster.set_singing(person.id, false))
      person.is_singing = false
    }
    :come_back => {
      person.is_singing = not person.is_disabled
      expect is_accepted(@director, Server.roster.set_singing(person.id, true)) == person.is_singing
    }
    else => {
      client = @clients.get(person.id) else return false
      if person.is_disabled { return false }
      low = 48 + @rng.below(8)
      range = Range { low, high: low + 11 + @rng.below(12) }
      _ = client.send(Server.voices.save(Edit.of(person.range, range)))
      person.range = range
    }
  }

  true
}

fn Season.new_part(edit self, id: Int) -> Part {
  low = 52 + @rng.below(8)
  Part {
    id,
    name: "Part {id} of turn {@turn}",
    range: Range { low, high: low + 8 + @rng.below(5) },
  }
}

fn Season.add_song(edit self) -> Bool {
  if @model.songs.size >= 3 { return false }
  written = Arrangement {
    title: @new_name(),
    credit: "Arranged in turn {@turn}",
    written_key: SongKey.all.get(@rng.below(30)),
    parts: [@new_part(0), @new_part(1)],
  }

  @model.songs.push(Song { id: @arranger.send(Server.songs.add(written)), written })
  true
}

fn Season.pick_song(edit self) -> Int? {
  if @model.songs.is_empty() { none } else { @rng.below(@model.songs.size) }
}

fn Season.pick_editor(edit self) -> TestClient {
  if @rng.below(2) == 0 { @arranger } else { @director }
}

fn Season.delete_song(edit self) -> Bool {
  song = @model.songs.remove(@pick_song() else return false)
  @pick_editor().send(Server.songs.delete(song.id, Seen.of(song.written)))
  expect @director.send(Server.book.song(song.id)) fails e and e.kind is :not_found
  true
}

// Every song uses the same four part ids, so a removed part's id soon comes back.
fn Season.correct_song(edit self, change: Change) -> Bool {
  at = @pick_song() else return false
  (part, editor) = (@new_part(@rng.below(4)), @pick_editor())
  edit song = @model.songs[at]
  var parts = copy song.written.parts
  match (change, parts.find_where(it => it.id == part.id)) {
    (:add_part, none) => parts.insert(@rng.below(parts.size + 1), part)
    (:remove_part, some(i)) if parts.size > 1 => _ = parts.remove(i)
    (:correct_part, some(i)) => parts[i] = part
    (:reverse_parts, _) => parts.reverse()
    else => return false
  }

  save_correction(editor, edit song, Arrangement { ..song.written, parts })
  true
}

fn save_correction(editor: TestClient, edit song: Song, corrected: Arrangement) {
  _ = editor.send(Server.songs.correct(song.id, Edit.of(song.written, corrected)))
  song.correct(corrected)
}

// Moves all the parts together. It may also replace one, or move an end of one a little further.
fn Season.rewrite_song(edit self) -> Bool {
  at = @pick_song() else return false
  var corrected = copy @model.songs[at].written
  move_parts(edit corrected, @rng.below(5) - 2)
  (i, fresh, editor) = (@rng.below(corrected.parts.size), @new_part(@rng.below(4)), @pick_editor())
  Range { low, high } = corrected.parts[i].range
  match @rng.below(6) {
    0 if not corrected.has_part(fresh.id) => corrected.parts[i] = fresh
    1 => corrected.parts[i].range = Range { low: low - 1, high }
    2 => corrected.parts[i].range = Range { low, high: high + 1 }
    else => {}
  }

  edit song = @model.songs[at]
  chosen = song.chosen
  save_correction(editor, edit song, corrected)
  if song.chosen != chosen { @seen.add("moved by a rewrite") }
  true
}

fn Season.place(edit self, is_taken_off: Bool) -> Bool {
  at = @pick_song() else return false
  edit song = @model.songs[at]
  person = @model.people[@rng.below(@model.people.size)]
  to: arrangement.PartId? = if is_taken_off { none } else { @rng.below(4) }
  is_valid = person.is_singing and (is_taken_off or song.written.parts.any(it => it.id == to))
  placing = Server.casting.place(song.id, person.id, Seen.of(song.cast.get(person.id)), to)
  expect is_accepted(@director, placing) == is_valid
  if is_valid { recast(edit song, person.id, to) }
  true
}

fn recast(edit song: Song, singer_id: Str, to: arrangement.PartId?) {
  _ = song.cast.swap_remove(singer_id)
  if to is some(part_id) { song.cast[singer_id] = part_id }
}

fn Season.follow_advice(edit self) -> Bool {
  at = @pick_song() else return false
  edit song = @model.songs[at]
  shown = @director.send(Server.book.song(song.id))
  ideas = advice.for_song(shown.sections, shown.available, shown.key_choice.shift)
  if ideas.is_empty() { return false }
  idea = ideas[@rng.below(ideas.size)]
  @director.send(Server.casting.recast(song.id, Seen.of(shown.sections), idea))
  for move in idea.moves { recast(edit song, move.singer.id, move.to) }

  after = @director.send(Server.book.song(song.id))
  expect after.status == idea.status and after.shift == idea.shift
  true
}

fn Season.apply_proposal(edit self) -> Bool {
  at = @pick_song() else return false
  edit song = @model.songs[at]
  shown = @director.send(Server.book.song(song.id))
  left_out = @model.people[@rng.below(@model.people.size)].id
  choices = Choices { kept: Set.of([@rng.below(4)]), left_out: Set.of([left_out]) }
  before = Lineup.of(shown.arrangement, shown.key_choice.shift, shown.sections)
  :found(idea) = proposal.for_song(before, shown.available, choices) else return false
  @director.send(Server.casting.apply_proposal(song.id, Seen.of(idea)))
  song.cast = idea.cast

  after = @director.send(Server.book.song(song.id))
  expect after.status == idea.status and after.shift == idea.shift
  true
}

// It draws a shift near the suggestion, which may or may not suit everyone.
fn Season.set_key(edit self, is_cleared: Bool) -> Bool {
  at = @pick_song() else return false
  song = copy @model.songs[at]
  near = (@model.shift(song) else 0) + @rng.below(5) - 2
  shift: fit.Shift? = if is_cleared { none } else { near }
  is_valid = is_cleared or (@model.standing(song).0 is :ready and @model.suits_everyone(song, near))
  seen = Seen.of(@director.send(Server.book.song(song.id)).key_choice)
  expect is_accepted(@director, Server.choosing.set_key(song.id, seen, shift)) == is_valid
  if is_valid { @model.songs[at].chosen = shift }
  true
}

// ## Comparing

fn Season.compare(edit self) {
  singing = @model.people.filter(it => it.is_singing)
  for song in @model.songs {
    shown = @director.send(Server.book.song(song.id))
    expect shown.arrangement == song.written and shown.sections == @model.sections(song)
    expect shown.suggested_shift == @model.shift(song) and shown.status == @model.standing(song).0
    expect shown.shift == @model.sung_shift(song) and shown.key_choice.shift == song.chosen
    expect shown.available.size == singing.size
      and singing.all(it => shown.available.has(it.as_singer()))
    @seen.add(shown.status.name)
    if shown.shift != shown.suggested_shift { @seen.add("chosen over the suggestion") }
    if song.chosen is not none and shown.shift != song.chosen { @seen.add("set aside") }
  }

  listed = @arranger.send(Server.roster.everyone()).singing
  expect Map.of(listed, it => (it.singer.id, it.song_count))
    == Map.of(singing, person => (person.id, @model.songs.count(it => it.cast.has(person.id))))

  for person in @model.people {
    client = @clients.get(person.id) else continue
    if person.is_disabled {
      expect client.send(Server.book.contents()) fails e and e.kind is :signed_out
    } else {
      expect client.send(Server.book.contents()) == @model.contents(person.id)
      expect client.send(Server.book.my_parts()) == @model.my_parts(person.id)
    }
  }
}

test "through a season of changes, the server agrees with trying every shift" {
  set_time_limit(5m)
  play(() => {
    var season = Season(1)
    season.play_turns(900)
    for change in Change.all { expect season.seen.has(change.name) }
    for status in Status.all { expect season.seen.has(status.name) }
    expect season.seen.has("chosen over the suggestion") and season.seen.has("set aside")
    expect season.seen.has("moved by a rewrite")
  })
}

// `stet test --for` keeps drawing new ones.
test "the server agrees with the model through any short season" (seed: u32) {
  set_time_limit(5m)
  play(() => {
    var season = Season(seed)
    season.play_turns(40)
  })
}
