// The key that a director has chosen for a song, if she has, and what counts as changing it.
import ./fit { Shift }

// `revision` counts the changes, so that an old screen can be told from a fresh one even after the
// choice has been changed and changed back.
pub data KeyChoice { shift: Shift? = none, revision: Int = 0 }

// The choice once a director has picked `shift`, or cleared it. The same one again is no change.
pub fn KeyChoice.after_choosing(self, shift: Shift?) -> KeyChoice {
  if shift == @shift { self } else { @changed_to(shift) }
}

// The choice that stands for the same notes once they're written `semitones` higher, or none if no
// shift is that large. It's a change even if nothing is chosen, since a shift on an older screen
// now means other notes.
pub fn KeyChoice.after_rewrite(self, semitones: Int) -> KeyChoice? {
  chosen = @shift else return @changed_to(none)
  @changed_to(try Shift.of(chosen - semitones))
}

fn KeyChoice.changed_to(self, shift: Shift?) -> KeyChoice {
  KeyChoice { shift, revision: @revision + 1 }
}
