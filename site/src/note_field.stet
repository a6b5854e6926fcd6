// The field in which a note is chosen, for a singer's range or a part's.
import editing { Draft }
import ../../share/pitch { Note }

pub view NoteField(label: Str, edit note: Draft<Note>, ...select) {
  <div>
    <label>
      <span>{label}</span>
      <select value={edit @note} required ...>
        <option value="">"Choose…"</option>
        for choice in pitch.lowest_note..=pitch.highest_note {
          <option value="{choice}">{pitch.both_names(choice)}</option>
        }
      </select>
    </label>
  </div>
}
