// Where a singer keeps her own range up to date.
import editing { Draft }
import widgets/toasts
import ../../share/pitch { Range }
import ../../src/voices
import ./layout { Shell }
import ./note_field { NoteField }

view VoiceScreen() at "/voice" in Shell {
  live range = await Server.voices.mine()

  <title>"My voice"</title>
  <h1>"My voice"</h1>
  <RangeForm saved={@range}/>
}

view RangeForm(saved: Range?) {
  var draft = Draft.of(saved)

  <form
    class="card"
    edits={edit @draft}
    key={1}
    on.submit={
      await Server.voices.save(form)
      toasts.show("Your range is saved.", kind: :success)
    }
  >
    <NoteField label="Lowest note" note={edit @draft.low}/>
    <NoteField label="Highest note" note={edit @draft.high}/>
    <button class="primary">"Save my range"</button>
  </form>
}
