// Which shifts suit a song's singers. A shift is a number of semitones, and is negative for down.
import ./arrangement { PartId }
import ./pitch { Note, Range }

// No two notes are further apart than this, so no larger shift could suit anyone.
const furthest_shift = pitch.highest_note - pitch.lowest_note

pub type Shift = Int where -furthest_shift <= it <= furthest_shift

// `range` is none until she has given it.
pub data Singer { key id: Text, name: Text, range: Range? }

// A part, together with the singers who are assigned to it.
pub data Section { key id: PartId, name: Text, range: Range, singers: List<Singer> }

pub fn Section.has_singer(self, id: Str) -> Bool { @singers.any(singer => singer.id == id) }

pub fn section_of(sections: [Section], singer_id: Str) -> Section? {
  sections.first_where(section => section.has_singer(singer_id))
}

pub fn empty_parts(sections: [Section]) -> List<Text> {
  claim every name: Text {
    result.has(name)
      == any section in sections { section.name == name and section.singers.size == 0 }
  }

  sections.filter(it => it.singers.is_empty()).map(it => it.name)
}

pub fn singers_with_no_range(sections: [Section]) -> List<Text> {
  claim every name: Text {
    result.has(name) == any section in sections {
      any singer in section.singers { singer.name == name and singer.range is none }
    }
  }

  sections.flat_map(it => it.singers).filter(it => it.range is none).map(it => it.name)
}

// ## What the brief asks for
// The claims use these definitions, and the code doesn't.

pub spec fn is_in_range(part: Range, voice: Range, shift: Int) -> Bool {
  voice.low <= part.low + shift and part.high + shift <= voice.high
}

pub spec fn suits(section: Section, shift: Int) -> Bool {
  every singer in section.singers {
    if singer.range is some(voice) { is_in_range(section.range, voice, shift) }
  }
}

pub spec fn suits_everyone(sections: [Section], shift: Int) -> Bool {
  every section in sections { suits(section, shift) }
}

// She doesn't have to go more than `margin` semitones beyond her range.
spec fn nearly_sings(singer: Singer, part: Range, shift: Int, margin: Int) -> Bool {
  voice = singer.range else return true
  voice.low - margin <= part.low + shift and part.high + shift <= voice.high + margin
}

spec fn nearly_suits(section: Section, shift: Int, margin: Int) -> Bool {
  every singer in section.singers { nearly_sings(singer, section.range, shift, margin) }
}

pub spec fn nearly_suits_everyone(sections: [Section], shift: Int, margin: Int) -> Bool {
  every section in sections { nearly_suits(section, shift, margin) }
}

spec fn is_fully_cast(sections: [Section]) -> Bool {
  sections.size >= 1 and every section in sections { section.singers.size >= 1 }
}

// ## Windows

// The shifts from `lowest` to `highest`. It's empty if those have crossed.
pub data Window { lowest: Shift = -furthest_shift, highest: Shift = furthest_shift }

pub fn Window.has(self, shift: Int) -> Bool { @lowest <= shift <= @highest }
pub fn Window.is_empty(self) -> Bool { @lowest > @highest }

spec fn Window.nearly_has(self, shift: Int, margin: Int) -> Bool {
  @lowest - margin <= shift <= @highest + margin
}

fn Window.overlap(self, other: Window) -> Window {
  Window { lowest: max(@lowest, other.lowest), highest: min(@highest, other.highest) }
}

pub fn voice_window(part: Range, voice: Range) -> Window {
  claim every shift: Int { result.has(shift) == is_in_range(part, voice, shift) }

  Window { lowest: voice.low - part.low, highest: voice.high - part.high }
}

pub fn Section.window(self) -> Window {
  claim every shift: Shift { result.has(shift) == suits(self, shift) }
  claim every shift: Shift {
    every margin: Size {
      result.nearly_has(shift, margin) == nearly_suits(self, shift, margin)
    }
  }

  var shared = Window {}
  for done, singer in @singers {
    invariant every shift: Shift {
      every margin: Size {
        shared.nearly_has(shift, margin)
          == every earlier in @singers[..done] { nearly_sings(earlier, @range, shift, margin) }
      }
    }

    if singer.range is some(voice) { shared = shared.overlap(voice_window(@range, voice)) }
  }

  shared
}

pub fn song_window(sections: [Section]) -> Window {
  claim every shift: Shift { result.has(shift) == suits_everyone(sections, shift) }
  claim every shift: Shift {
    every margin: Size {
      result.nearly_has(shift, margin) == nearly_suits_everyone(sections, shift, margin)
    }
  }

  var shared = Window {}
  for section in sections { shared = shared.overlap(section.window()) }
  shared
}

pub fn count_out_of_range(sections: [Section], shift: Shift) -> Int {
  claim (result == 0) == suits_everyone(sections, shift)
  claim result == sections.sum(section => section.singers.count(singer => {
    singer.range is some(voice) and not is_in_range(section.range, voice, shift)
  }))

  sections.sum(section => section.singers.count(singer => {
    singer.range is some(voice) and not voice_window(section.range, voice).has(shift)
  }))
}

// Until this is true every shift works, which isn't worth showing.
pub fn has_known_range(sections: [Section]) -> Bool {
  sections.any(section => section.singers.any(singer => singer.range is not none))
}

// There's no key to give until one is chosen, or one of the song's singers has a range.
pub fn is_too_early_for_key(sections: [Section], chosen: Shift?) -> Bool {
  chosen is none and not has_known_range(sections)
}

// ## The suggestion

pub fn suggested_shift(sections: [Section]) -> Shift? {
  claim if result is some(shift) { suits_everyone(sections, shift) }

  // If any shift suits everyone, the suggestion is smaller, or is as small and no higher.
  claim every other: Int {
    if suits_everyone(sections, other) {
      result is some(shift)
        and (shift.abs() < other.abs() or (shift.abs() == other.abs() and shift <= other))
    }
  }

  window = song_window(sections)
  if window.is_empty() { return none }
  if window.highest < 0 { window.highest } else { max(window.lowest, 0) }
}

// The shift that the group is told to sing at. A director's choice is set aside while it would put
// someone out of range.
pub fn sung_shift(sections: [Section], chosen: Shift?) -> Shift? {
  claim result
    == if chosen is some(shift) and suits_everyone(sections, shift) {
      chosen
    } else {
      suggested_shift(sections)
    }

  // Whatever was chosen, nobody has to strain, and no song loses or gains a key by it.
  claim if result is some(shift) { suits_everyone(sections, shift) }
  claim (result is none) == (suggested_shift(sections) is none)

  if chosen is some(shift) and song_window(sections).has(shift) { return shift }
  suggested_shift(sections)
}

// The order is how a list of songs is sorted.
pub type Status = ready | needs_ranges | needs_singers | no_key

// More singers or ranges can't bring back a key, so having none is what's reported first.
pub fn status(sections: [Section]) -> Status {
  claim (result is :ready)
    == (not sections.is_empty()
      and suggested_shift(sections) is not none
      and every section in sections {
        not section.singers.is_empty()
          and every singer in section.singers { singer.range is not none }
      })

  claim (result is :no_key) == (suggested_shift(sections) is none)
  claim (result is :needs_singers)
    == (suggested_shift(sections) is not none and not is_fully_cast(sections))
  claim (result is :needs_ranges)
    == (suggested_shift(sections) is not none
      and is_fully_cast(sections)
      and any section in sections {
        any singer in section.singers { singer.range is none }
      })

  if suggested_shift(sections) is none { return :no_key }
  if sections.is_empty() or sections.any(section => section.singers.is_empty()) {
    return :needs_singers
  }

  if sections.any(section => section.singers.any(singer => singer.range is none)) {
    return :needs_ranges
  }

  :ready
}

// The harm to rule out: a group starts a ready song in its suggested key, and a note has nobody to
// sing it, or someone has to strain for it.
pub proof fn a_ready_song_can_be_sung(sections: [Section], section: Section, note: Note) {
  require status(sections) is :ready and sections.has(section)
  require section.range.low <= note <= section.range.high

  claim section.singers.size >= 1
  claim suggested_shift(sections) is some(shift) and every singer in section.singers {
    singer.range is some(voice) and voice.low <= note + shift <= voice.high
  }
}

spec fn are_alike(a: Section, b: Section) -> Bool {
  a.range == b.range and every singer: Singer { a.singers.has(singer) == b.singers.has(singer) }
}

pub proof fn order_of_singers_makes_no_difference(a: [Section], b: [Section]) {
  require a.size == b.size and every i in 0..a.size { are_alike(a[i], b[i]) }

  claim suggested_shift(a) == suggested_shift(b) and status(a) == status(b)
  claim every chosen: Shift? { sung_shift(a, chosen) == sung_shift(b, chosen) }

  prove every shift: Int { suits_everyone(a, shift) == suits_everyone(b, shift) }
  prove suggested_shift(a) == suggested_shift(b)
}
