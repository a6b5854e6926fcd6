// Where an arranger adds a song or corrects one.
import drafts
import editing { Draft }
import icons { Icon }
import router
import extra/sortable { Sortable }
import ../../share/arrangement { Arrangement, Part, PartName }
import ../../share/keys { SongKey }
import ../../src/account
import ../../src/songs
import ./layout { Field, Shell }
import ./note_field { NoteField }

view NewSongScreen() at "/songs/new" in Shell {
  live me = await Server.account.me()
  var draft = Draft<Arrangement>.blank()

  <title>"Add a song"</title>
  <h1>"Add a song"</h1>
  if @me.may_arrange {
    <form
      edits={edit @draft}
      key={1}
      on.submit={
        id = await Server.songs.add(form)
        form.reset()
        router.push("/songs/{id}")
      }
    >
      <drafts.Autosave name="new song"/>
      <SongFields song={edit @draft}/>
      <footer>
        <button class="primary">"Add to the book"</button>
        <button
          type="button"
          on.click={
            form.reset()
            router.push("/")
          }
        >
          "Cancel"
        </button>
      </footer>
    </form>
  } else {
    <p class="empty">"Only arrangers and directors can add songs."</p>
  }
}

view EditSongScreen(id: Text) at "/songs/{id}/edit" in Shell {
  live saved = await Server.songs.to_correct(id)
  var draft = Draft.of(@saved)

  <title>"Edit {@saved.title}"</title>
  <h1>"Edit {@saved.title}"</h1>
  <form
    edits={edit @draft}
    key={id}
    on.submit={
      await Server.songs.correct(id, form)
      router.push("/songs/{id}")
    }
  >
    <drafts.Autosave name="correction"/>
    <SongFields song={edit @draft}/>
    <p class="muted">
      "A part keeps its singers when you rename or move it, but not if you remove it."
    </p>
    <footer>
      <button class="primary">"Save changes"</button>
      <button
        type="button"
        on.click={
          form.reset()
          router.push("/songs/{id}")
        }
      >
        "Cancel"
      </button>
    </footer>
  </form>
}

view SongFields(edit song: Draft<Arrangement>) {
  <div class="card stack">
    <div class="fields">
      <Field label="Title" value={edit @song.title} required/>
      <Field label="Credit" value={edit @song.credit} placeholder="Composer, artist or arranger"/>
      <label>
        "Written key"
        <select value={edit @song.written_key}>
          <option value="">"Not recorded"</option>
          for choice in SongKey.all { <option value={choice.name}>{choice.label}</option> }
        </select>
      </label>
    </div>
    <div><label>"Remarks" <textarea value={edit @song.remarks}></textarea></label></div>
  </div>
  <PartList parts={edit @song.parts}/>
}

table Voicing | label: Str   | part_names: [Str] {
  mixed       | "SATB"       | ["Soprano", "Alto", "Tenor", "Bass"]
  upper       | "SSAA"       | ["Soprano 1", "Soprano 2", "Alto 1", "Alto 2"]
  lower       | "TTBB"       | ["Tenor 1", "Tenor 2", "Baritone", "Bass"]
  barbershop  | "Barbershop" | ["Tenor", "Lead", "Baritone", "Bass"]
}

// What the sortable list needs to know of a part that's still being typed.
data ListedPart { id: Text, name: Text }

view PartList(edit parts: Draft<List<Part>>) {
  live rows = @parts.map(part => ListedPart { id: part.id.text(), name: part.name.text() })

  fn add_part(name: Str) {
    edit part = @parts.add()
    part.id.set(Random.below(arrangement.part_id_limit))
    if PartName.of(name) is some(given) { part.name.set(given) }
  }

  <div class="card stack">
    <hgroup>
      <h2>"Parts"</h2>
      <p>
        "Give each part's notes as they sound in the written key. Middle C is C4, and a tenor line in the treble clef sounds an octave lower than it looks."
      </p>
    </hgroup>
    <Sortable
      items={@rows}
      id={it => it.id}
      name={it => it.name}
      label="Parts"
      by_handle_only={true}
      hidden={@parts.is_empty()}
      on.move={
        moved = @parts.remove(value.from.index)
        @parts.insert(value.to.index, moved)
      }
    >
      view row(listed) {
        if @rows.find_where(it => it.id == listed.id) is some(i) {
          <PartRow part={edit @parts[i]} number={i + 1} on.remove={_ = @parts.remove(i)}/>
        }
      }
    </Sortable>
    <div class="row">
      <button type="button" disabled={@parts.size >= arrangement.max_parts} on.click={add_part("")}>
        <Icon name={icons.plus}/>"Add a part"
      </button>
      if @parts.is_empty() {
        <span class="muted">"or start from"</span>
        for voicing in Voicing.all {
          <button type="button" on.click={for name in voicing.part_names { add_part(name) }}>
            {voicing.label}
          </button>
        }
      }
    </div>
  </div>
}

view PartRow(edit part: Draft<Part>, number: Int, on.remove) {
  <div class="part-row">
    <Field label="Name" aria-label="Name of part {number}" value={edit @part.name} required/>
    <NoteField
      label="Lowest note"
      aria-label="Lowest note of part {number}"
      note={edit @part.range.low}
    />
    <NoteField
      label="Highest note"
      aria-label="Highest note of part {number}"
      note={edit @part.range.high}
    />
    <button
      type="button"
      class="ghost icon"
      aria-label="Remove part {number}"
      on.click={on.remove()}
    >
      <Icon name={icons.x}/>
    </button>
  </div>
}
