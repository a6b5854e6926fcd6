// A keyboard, and bars that line up with its keys. Every semitone is equally wide, so a bar keeps
// its length when it's shifted.
import widgets/list_keys
import ../../share/fit { Shift }
import ../../share/pitch { Range, octave }
import ./tones

// In semitones, since seven white keys share an octave.
const white_key_width = 12.0 / 7.0

// The notes that are drawn, from one C to another.
pub data Scale { first: Int, last: Int }

// It has at least C2 to C6, so that most charts look alike.
pub fn Scale.covering(notes: [Int]) -> Scale {
  var low = 36, high = 84
  for note in notes { (low, high) = (min(low, note), max(high, note)) }
  Scale { first: low.floor_div(octave) * octave, last: high.ceil_div(octave) * octave }
}

// The notes that a scale has to cover to show a range.
pub fn ends(range: Range?, shift: Shift = 0) -> List<Int> {
  known = range else return []
  [known.low + shift, known.high + shift]
}

// How far along the keyboard a note is, from 0 to 1.
pub fn Scale.fraction(self, note: Int) -> F64 { F64(note - @first) / F64(@last - @first) }

fn Scale.percent(self, semitones: F64) -> F64 {
  100.0 * semitones / (F64(@last - @first) + white_key_width)
}

// There are dozens of keys, so Tab stops at one, and the arrows lead to the rest. `name` tells a
// screen's keyboards apart.
pub view Keyboard(name: Str, scale: Scale, marked: Range? = none, on.press: Int, ...div) {
  var last_focused: Int = pitch.middle_c
  live tab_stop = @last_focused.clamp(scale.first, scale.last)  // The scale may have shrunk since.

  fn move_focus(event: KeyEvent) {
    if event.alt or event.meta { return }  // With those, an arrow is Back or Forward.
    move = list_keys.move_for(event.key, :row) else return
    event.prevent_default()
    key_count = scale.last - scale.first + 1
    at = list_keys.item_after(move, @tab_stop - scale.first, key_count, :stop, _ => true)
      else panic("every key is enabled")
    Window.focus("piano-{name}-{scale.first + at}")
  }

  <div class="keyboard" role="toolbar" aria-label="Piano" on.keydown={move_focus(event)} ...>
    for note in scale.first..=scale.last {
      is_black = pitch.is_black(note)
      <button
        type="button"
        id="piano-{name}-{note}"
        tabindex={if note == @tab_stop { 0 } else { -1 }}
        class="plain piano-key"
        class.black={is_black}
        class.marked={marked is some(range) and range.low <= note <= range.high}
        style.left="{scale.percent(key_offset(note - scale.first))}%"
        style.width="{scale.percent(if is_black { 1.0 } else { white_key_width })}%"
        aria-label="Play {pitch.note_name(note)}"
        on.focus={@last_focused = note}
        on.click={
          tones.play([note])
          on.press(note)
        }
      >
        if note % octave == 0 { {pitch.note_name(note)} }
      </button>
    }
  </div>
}

// How far a key's left edge is from the keyboard's, in semitones.
fn key_offset(steps: Int) -> F64 {
  if pitch.is_black(steps) { return F64(steps) }
  white_keys_before = (steps * 7 + 6) / octave
  F64(white_keys_before) * white_key_width
}

// Holds one row's bars, and has a faint line at each C.
pub view Track(scale: Scale, children: view()) {
  <div class="track" aria-hidden="true" style.background-size="{scale.percent(12.0)}% 100%">
    children()
  </div>
}

// Its class says what it is: a `voice`, a `part`, or a `strain` where a part leaves a voice.
pub view Bar(scale: Scale, low: Int, high: Int, ...span) {
  <span
    class="bar"
    style.left="{scale.percent(F64(low - scale.first))}%"
    style.width="{scale.percent(F64(high - low + 1))}%"
    ...
  ></span>
}
