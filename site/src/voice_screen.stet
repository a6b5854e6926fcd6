// Where a singer keeps her own range up to date, and sees how her parts sit in it.
import browser
import drafts
import editing { Draft }
import widgets/toasts
import ../../share/fit { Shift }
import ../../share/pitch { Note, Range }
import ../../src/book { MyPart }
import ../../src/voices
import ./layout { Shell }
import ./note_field { NoteField }
import ./piano { Keyboard, Scale }
import ./range_chart { PartOverVoice, StrainBadge }
import ./wording { ChoiceBadge }

view VoiceScreen() at "/voice" in Shell {
  live range = await Server.voices.mine()
  live parts = await Server.book.my_parts()

  <title>"My voice"</title>
  <header>
    <hgroup>
      <h1>"My voice"</h1>
      <p>
        "Give the notes that you can sing comfortably on an ordinary day. Only you can change them."
      </p>
    </hgroup>
  </header>
  <RangeForm saved={@range}/>
  <div class="stack">
    <h2>"My parts"</h2>
    if @parts.is_empty() {
      <p class="empty">"The parts that the director gives you will be listed here."</p>
    } else {
      <MyParts parts={@parts} voice={@range}/>
    }
  </div>
}

view RangeForm(saved: Range?) {
  var draft = Draft.of(saved)
  var tried: Note? = none

  <form
    class="card"
    edits={edit @draft}
    key={1}
    on.submit={
      await Server.voices.save(form)
      toasts.show("Your range is saved.", kind: :success)
    }
  >
    <drafts.Autosave name="range"/>
    <BigPiano saved={saved} marked={@draft.value()} on.press={@tried = Note.of(value)}/>
    <div class="row trying">
      if @tried is some(note) {
        <strong>{pitch.both_names(note)}</strong>
        <button type="button" class="small" on.click={@draft.low.set(note)}>
          "That's my lowest"
        </button>
        <button type="button" class="small" on.click={@draft.high.set(note)}>
          "That's my highest"
        </button>
      } else {
        <span class="muted">
          "Press a key and sing along. Middle C is C4."
          <span class="wide-only">" The arrow keys move along the piano, and Space plays."</span>
          <span class="narrow-only">" Swipe for more keys."</span>
        </span>
      }
    </div>
    <div class="ends">
      <NoteField label="Lowest note" note={edit @draft.low}/>
      <NoteField label="Highest note" note={edit @draft.high}/>
    </div>
    <button class="primary">"Save my range"</button>
  </form>
}

// On a phone it scrolls sideways, and starts at the middle of the singer's voice.
view BigPiano(saved: Range?, marked: Range?, on.press: Int) {
  live scale = Scale.covering(piano.ends(saved) + piano.ends(marked))
  live middle = saved.map(voice => (voice.low + voice.high) / 2) else pitch.middle_c

  <div
    class="big-piano"
    on.mount={
      element.scroll_left =
        F64(element.scroll_width) * @scale.fraction(@middle) - F64(element.client_width) / 2.0
    }
  >
    <Keyboard name="range" scale={@scale} marked={marked} on.press={on.press(value)}/>
  </div>
}

fn shown_shift(part: MyPart) -> Shift {
  part.shift else part.nearest_miss else panic("a song with no key has a nearest miss")
}

view MyParts(parts: [MyPart], voice: Range?) {
  live part_ends = parts.flat_map(it => piano.ends(it.range, shown_shift(it)))
  live scale = Scale.covering(@part_ends + piano.ends(voice))

  <div class="card chart">
    <div class="chart-row">
      <small class="muted">"A line is a part, and the band is your saved range."</small>
      <Keyboard name="parts" scale={@scale}/>
    </div>
    for part in parts {
      shift = shown_shift(part)
      <div class="chart-group chart-row">
        <div class="my-part">
          <a href="/songs/{part.song_id}">{part.title}</a>
          <p>
            "{part.name} {part.range.label(shift)} "
            <StrainBadge part={part.range} voice={voice} shift={shift}/>
          </p>
          <small class="status {wording.tone(part.status)}">
            "{wording.status_name(part.status)} · "
            if part.shift is none {
              "shown at the nearest miss, {wording.in_key(part.written_key, shift)}"
            } else {
              {wording.so_far(wording.in_key(part.written_key, shift), part.status)}
            }
          </small>
          if part.chosen_shift is not none {
            <p><ChoiceBadge chosen={part.chosen_shift} sung={part.shift}/></p>
          }
        </div>
        <PartOverVoice scale={@scale} part={part.range} voice={voice} shift={shift}/>
      </div>
    }
  </div>
}
