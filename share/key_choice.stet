// The key that a director has chosen for a song, if she has.
import ./fit { Shift }

// `revision` counts the changes and the song's rewrites, so that an old screen can be told from a
// fresh one even after the choice has been changed and changed back.
pub data KeyChoice { shift: Shift? = none, revision: Int = 0 }
