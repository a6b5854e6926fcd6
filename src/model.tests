// A plain model of the group and its book, written from SPEC.md and NOTES.md. It tries each shift
// in turn, and calls none of the code that it's compared with.
import ../share/arrangement { Arrangement, Part, PartId }
import ../share/fit { Section, Singer, Status }
import ../share/pitch { Range }
import ./book { Entry, MyPart }

pub data Person {
  id: Text,
  name: Text,
  range: Range? = none,
  is_singing: Bool = true,
  is_disabled: Bool = false,
}

// `cast` has each singer's part, by her id.
pub data Song {
  id: Text,
  written: Arrangement,
  cast: Map<Text, PartId> = Map(),
  chosen: fit.Shift? = none,
}

pub data Model { people: List<Person> = [], songs: List<Song> = [] }

// Takes singers off parts that have gone, and off every part if they're no longer singing.
pub fn Model.tidy_casts(edit self) {
  singing = @people.filter(it => it.is_singing).map(it => it.id)
  for edit song in @songs {
    part_ids = song.written.parts.map(it => it.id)
    song.cast.retain((id, part_id) => singing.has(id) and part_ids.has(part_id))
  }
}

// Saves a correction. If it's a rewrite, the chosen shift becomes the one that gives the same
// notes.
pub fn Song.correct(edit self, corrected: Arrangement) {
  var moves = Set<Int>()
  for now in corrected.parts {
    was = @written.parts.first_where(it => it.id == now.id) else continue
    moves.extend([now.range.low - was.range.low, now.range.high - was.range.high])
  }

  if moves.size == 1 and @chosen is some(shift) { @chosen = shift - moves.keys()[0] }
  @written = corrected
}

pub fn Person.as_singer(self) -> Singer { Singer { id: @id, name: @name, range: @range } }

// ## A song's key

fn Model.singers_of(self, song: Song, part: Part) -> List<Person> {
  @people.filter(it => song.cast.get(it.id) == part.id).sorted_by(it => it.name.lower_ascii())
}

// The shifts that suit all of a part's singers, from the lowest up.
fn Model.shifts_for(self, song: Song, part: Part) -> List<Int> {
  voices = @singers_of(song, part).filter_map(it => it.range)
  List.filled_by(145, i => i - 72).filter(shift => {
    voices.all(it => it.low <= part.range.low + shift and part.range.high + shift <= it.high)
  })
}

pub fn Model.shift(self, song: Song) -> fit.Shift? {
  by_part = song.written.parts.map(part => @shifts_for(song, part))
  for size in 0..=72 {
    for shift in [-size, size] {
      if by_part.all(shifts => shifts.has(shift)) { return shift }
    }
  }

  none
}

pub fn Model.suits_everyone(self, song: Song, shift: Int) -> Bool {
  song.written.parts.all(part => @shifts_for(song, part).has(shift))
}

pub fn Model.sung_shift(self, song: Song) -> fit.Shift? {
  chosen = song.chosen else return @shift(song)
  if @suits_everyone(song, chosen) { chosen } else { @shift(song) }
}

// The shift that asks least of the singer who is worst off, and then the nearer the written key.
fn Model.nearest_miss(self, song: Song) -> fit.Shift? {
  if @shift(song) is not none { return none }
  pairs = song.written.parts.flat_map(part => {
    @singers_of(song, part).filter_map(it => some((part.range, try it.range)))
  })

  nearest = List.filled_by(145, i => i - 72).min_by(shift => {
    outs = pairs.map(
      ((part, voice)) => max(voice.low - part.low - shift, part.high + shift - voice.high)
    )
    (outs.max() else 0, shift.abs())
  })

  fit.Shift.of(try nearest)
}

// No shift suits the part, or it shares none with another part that could be sung.
fn Model.is_to_blame(self, song: Song, part: Part) -> Bool {
  own = @shifts_for(song, part)
  others = song.written.parts.map(other => @shifts_for(song, other))
  own.is_empty()
    or others.any(shifts => not shifts.is_empty() and not shifts.any(it => own.has(it)))
}

// Gives the status, and the names of the parts or the singers that it's about.
pub fn Model.standing(self, song: Song) -> (Status, List<Text>) {
  parts = song.written.parts
  if @shift(song) is none {
    return (:no_key, parts.filter(part => @is_to_blame(song, part)).map(it => it.name))
  }

  empty = parts.filter(part => @singers_of(song, part).is_empty())
  if not empty.is_empty() { return (:needs_singers, empty.map(it => it.name)) }
  unknown = parts.flat_map(part => @singers_of(song, part)).filter(it => it.range is none)
  if not unknown.is_empty() { return (:needs_ranges, unknown.map(it => it.name)) }
  (:ready, [])
}

// ## What the queries should answer

pub fn Model.sections(self, song: Song) -> List<Section> {
  song.written.parts.map(part => Section {
    id: part.id,
    name: part.name,
    range: part.range,
    singers: @singers_of(song, part).map(it => it.as_singer()),
  })
}

fn Song.part_of(self, singer_id: Str) -> Part? {
  @written.parts.first_where(part => @cast.get(singer_id) == part.id)
}

fn Model.songs_by_title(self) -> List<Song> {
  @songs.sorted_by(it => it.written.title.lower_ascii())
}

pub fn Model.contents(self, reader_id: Str) -> List<Entry> {
  @songs_by_title().map(song => {
    (status, holdups) = @standing(song)
    Entry {
      id: song.id,
      title: song.written.title,
      credit: song.written.credit,
      written_key: song.written.written_key,
      status,
      shift: if song.chosen is not none
          or @people.any(it => song.cast.has(it.id) and it.range is not none) {
        @sung_shift(song)
      } else {
        none
      },
      chosen_shift: song.chosen,
      holdups,
      my_part: song.part_of(reader_id)?.name,
    }
  })
}

pub fn Model.my_parts(self, reader_id: Str) -> List<MyPart> {
  @songs_by_title().filter_map(song => {
    part = try song.part_of(reader_id)
    some(MyPart {
      song_id: song.id,
      title: song.written.title,
      written_key: song.written.written_key,
      status: @standing(song).0,
      shift: @sung_shift(song),
      chosen_shift: song.chosen,
      nearest_miss: @nearest_miss(song),
      name: part.name,
      range: part.range,
    })
  })
}
