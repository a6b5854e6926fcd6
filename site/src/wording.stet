// How shifts and statuses are put into words, so that every screen says them alike.
import ../../share/fit { Shift, Status }
import ../../share/keys { SongKey }

pub fn semitones(count: Int) -> Text { count.with_noun("semitone", "semitones") }

pub fn shift_name(shift: Shift) -> Text {
  if shift == 0 { return "as written" }
  if shift < 0 { "down {semitones(-shift)}" } else { "up {semitones(shift)}" }
}

pub fn signed(shift: Shift) -> Text {
  if shift == 0 { return "0" }
  if shift < 0 { "−{-shift}" } else { "+{shift}" }
}

// Gives words that can follow "Sing it", such as "in C major, down 2 semitones".
pub fn in_key(written_key: SongKey?, shift: Shift) -> Text {
  written = written_key else return shift_name(shift)
  "in {written.shifted(shift).label}, {shift_name(shift)}"
}

// Marks the words for a song's key as not final, unless the song is ready.
pub fn so_far(words: Str, status: Status) -> Text {
  if status is :ready { words } else { "{words}, so far" }
}

pub table status_name(status: Status) -> Str {
  :ready         => "Ready"
  :needs_ranges  => "Needs ranges"
  :needs_singers => "Needs singers"
  :no_key        => "No key fits"
}

pub table tone(status: Status) -> Literal {
  :ready                          => "success"
  :needs_ranges or :needs_singers => "warning"
  :no_key                         => "danger"
}

pub view StatusBadge(status: Status) {
  <span class="badge {tone(status)}">{status_name(status)}</span>
}

// Goes beside the key that a song is sung in, to say whether a director chose it.
pub view ChoiceBadge(chosen: Shift?, sung: Shift?) {
  match (chosen, sung) {
    (none, _) => {}
    (_, none) => <span class="badge warning">"Chosen key doesn't fit"</span>
    _ if chosen == sung => <span class="badge primary">"Chosen key"</span>
    else => <span class="badge warning">"Not the chosen key"</span>
  }
}
