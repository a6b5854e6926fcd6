// Lets the tests write notes as a musician would.
import ./fit { Section, Singer }
import ./pitch { Note, Range }

// Reads a range such as "G3-D5".
pub fn notes(text: Str) -> Range {
  (low, high) = text.cut('-')
  Range { low: note_named(low), high: note_named(high else panic("a range has a dash")) }
}

fn note_named(name: Str) -> Note {
  for note in pitch.lowest_note..=pitch.highest_note {
    if pitch.note_name(note) == name { return note }
  }

  panic("there's no such note")
}

// Each singer is named after her range, and "?" is one who hasn't given it.
pub fn singer_with(voice: Str) -> Singer {
  Singer { id: voice, name: voice, range: if voice == "?" { none } else { notes(voice) } }
}

pub fn sung_by(part: Str, voices: [Str], id: Int = 0) -> Section {
  Section { id, name: part, range: notes(part), singers: voices.map(singer_with) }
}
