// Notes, and ranges of them.

pub const octave = 12
pub const middle_c = 60
pub const lowest_note = 24   // C1
pub const highest_note = 96  // C7

// A key of the piano, numbered by semitones as MIDI does, so that middle C is 60.
pub type Note = Int where lowest_note <= it <= highest_note, "Choose a note from C1 to C7."

// A range includes both of its ends.
pub data Range { low: Note, high: Note }
  where low <= high, "The lowest note can't be above the highest."

const letters: [Str] = ["C", "C♯", "D", "E♭", "E", "F", "F♯", "G", "A♭", "A", "B♭", "B"]
const other_letters: [Str] = ["", "D♭", "", "D♯", "", "", "G♭", "", "G♯", "", "A♯", ""]

// This takes any number, since a shift can carry a part beyond the notes that can be saved.
pub fn note_name(note: Int) -> Text { "{letters[note.floor_mod(octave)]}{octave_number(note)}" }

// Gives both of a black key's names, since a score may have either.
pub fn both_names(note: Note) -> Text {
  if not is_black(note) { return note_name(note) }
  "{note_name(note)} / {other_letters[note % octave]}{octave_number(note)}"
}

pub fn is_black(note: Int) -> Bool { note.floor_mod(octave) is 1 | 3 | 6 | 8 | 10 }

fn octave_number(note: Int) -> Int { note.floor_div(octave) - 1 }

pub fn Range.label(self, shift: Int = 0) -> Text {
  "{note_name(@low + shift)}–{note_name(@high + shift)}"
}
