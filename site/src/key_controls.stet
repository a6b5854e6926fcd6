// How a director chooses the key that a song is sung in, or goes back to the suggestion.
import calls
import widgets/toasts
import ../../share/fit { Shift }
import ../../src/book { Song }
import ../../src/choosing
import ./wording

// `shown` is the shift that's picked.
pub view KeyControls(song: Song, shown: Shift, on.save) {
  live decision = calls.deciding_on(song.key_choice)
  live can_be_chosen = song.status is :ready and fit.song_window(song.sections).has(shown)

  fn save(shift: Shift?) {
    await Server.choosing.set_key(song.id, @decision.seen, shift)
    toasts.show(
      match shift {
        some(chosen) => "It's to be sung {wording.in_key(song.arrangement.written_key, chosen)}."
        none => "The chosen key is cleared."
      },
      kind: :success,
    )
    await on.save()
  }

  // It takes the focus when the button that was pressed goes.
  <div class="row controls" role="group" aria-label="Choice of key" tabindex="-1">
    if @can_be_chosen {
      <button on.click={await save(shown)}>"Sing it in this key"</button>
    }
    if song.key_choice.shift is not none {
      <button on.click={await save(none)}>"Use the suggestion"</button>
    }
  </div>
}
