// A button for each shift, which says whether it suits everyone.
import icons { Icon }
import ../../share/fit { Shift }
import ../../src/book { Song }
import ./wording

// Half an octave each way reaches every key.
const usual_reach = 6

pub view ShiftStrip(song: Song, shown: Shift, on.pick: Shift) {
  <div class="shifts" role="group" aria-label="Shifts">
    for shift in shifts_to_offer(song, shown) {
      <ShiftButton
        song={song}
        shift={shift}
        aria-pressed={shift == shown}
        on.click={on.pick(shift)}
      />
    }
  </div>
}

// The strip grows to take in every shift that works, or else the closest.
fn shifts_to_offer(song: Song, shown: Shift) -> List<Shift> {
  window = fit.song_window(song.sections)
  first = min(min(-usual_reach, shown), min(window.lowest, window.highest))
  last = max(max(usual_reach, shown), max(window.lowest, window.highest))
  var shifts = List<Shift>()
  for shift in first..=last { shifts.push(shift) }
  shifts
}

view ShiftButton(song: Song, shift: Shift, ...button) {
  live strained = fit.count_out_of_range(song.sections, shift)
  live outcome = match (@strained, song.status) {
    (0, :ready) => "suits everyone"
    (0, _) => "suits everyone so far"
    else => "{@strained} out of range"
  }

  <button
    class="plain shift"
    class.fits={@strained == 0}
    class.so-far={song.status is not :ready}
    class.suggested={song.suggested_shift == shift}
    aria-label="{wording.shift_name(shift)}: {@outcome}"
    ...
  >
    <strong>{wording.signed(shift)}</strong>
    if song.arrangement.written_key is some(written) {
      <span>{written.shifted(shift).short_label()}</span>
    }
    <small>
      if @strained == 0 { <Icon name={icons.check}/> } else { "{@strained} out" }
    </small>
  </button>
}
