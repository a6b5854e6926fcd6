// The musical keys, and where a shift takes each of them.
import ./pitch { octave }

// The major keys and then the minor ones, each rising by semitones from C. The methods rely on
// that.
pub table SongKey | label: Str {
  c_major         | "C major"
  d_flat_major    | "D♭ major"
  d_major         | "D major"
  e_flat_major    | "E♭ major"
  e_major         | "E major"
  f_major         | "F major"
  g_flat_major    | "G♭ major"
  g_major         | "G major"
  a_flat_major    | "A♭ major"
  a_major         | "A major"
  b_flat_major    | "B♭ major"
  b_major         | "B major"
  c_minor         | "C minor"
  c_sharp_minor   | "C♯ minor"
  d_minor         | "D minor"
  e_flat_minor    | "E♭ minor"
  e_minor         | "E minor"
  f_minor         | "F minor"
  f_sharp_minor   | "F♯ minor"
  g_minor         | "G minor"
  g_sharp_minor   | "G♯ minor"
  a_minor         | "A minor"
  b_flat_minor    | "B♭ minor"
  b_minor         | "B minor"
}

// As a chord chart has it, such as "E♭" or "Cm".
pub fn SongKey.short_label(self) -> Text { @label.replace(" major", "").replace(" minor", "m") }

// The key's home note, in the octave that begins at middle C.
pub fn SongKey.home_note(self) -> Int { pitch.middle_c + Int(self) % octave }

pub fn SongKey.shifted(self, shift: Int) -> SongKey {
  first_of_mode = Int(self) / octave * octave
  SongKey.all[first_of_mode + (Int(self) + shift).floor_mod(octave)]
}
