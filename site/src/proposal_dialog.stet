// Where a director makes her choices, sees the cast that they lead to, and applies it.
import icons { Icon }
import text_search
import widgets/combobox { MultiSelect, Option }
import widgets/dialog { Dialog }
import widgets/toasts
import ../../share/arrangement { PartId }
import ../../share/fit { Section, Singer }
import ../../share/lineup { Lineup }
import ../../share/proposal { Choices, Proposal }
import ../../src/book { Song }
import ./apply_guard { apply_guard }
import ./name_order { by_name }
import ./proposed_cast { OutcomeView }

pub view ProposeButton(song: Song, on.apply) {
  var is_open = false

  <button on.click={@is_open = true}><Icon name={icons.users}/>"Propose a cast"</button>
  if @is_open {
    <ProposalDialog song={song} on.close={@is_open = false} on.apply={on.apply()}/>
  }
}

view ProposalDialog(song: Song, on.close, on.apply) {
  var choices = Choices {}
  live before = Lineup.of(song.arrangement, song.key_choice.shift, song.sections)
  live singers = song.available
  live outcome = proposal.for_song(@before, @singers, @choices)
  live offered: Proposal? = if @outcome is :found(idea) and not idea.changes_nothing() {
    idea
  } else {
    none
  }

  live guard = apply_guard(song.id, @offered)

  fn choose(take next: Choices) {
    @choices = next
    @guard.note_new_choices()
  }

  fn apply(idea: Proposal, click: PointerEvent) {
    is_saved = await @guard.press(idea, click)
    if not is_saved { return }
    toasts.show("The cast is saved.", kind: :success)
    await on.apply()
    await on.close()
  }

  <Dialog class="proposal" aria-label="Proposed cast" on.close={on.close()}>
    // With the focus in a field, a phone's keyboard would cover the cast.
    <hgroup tabindex="-1" autofocus>
      <h2>"A cast for {song.arrangement.title}"</h2>
      <p>"Nothing changes until you apply it."</p>
    </hgroup>
    <div class="choices" data-never-store="">
      <KeptParts
        sections={song.sections}
        kept={@choices.kept}
        on.change={choose(Choices { ..@choices, kept: value })}
      />
      <LeftOutSingers
        free={by_name(@singers.filter(it => @choices.is_free(@before, it)))}
        left_out={@choices.left_out}
        on.change={choose(Choices { ..@choices, left_out: value })}
      />
    </div>
    <OutcomeView song={song} choices={@choices} outcome={@outcome}/>
    <footer>
      if @guard.refusals > 0 {
        // With the key, a screen reader announces each refusal.
        <p key={@guard.refusals} class="alert warning" role="alert">
          "Nobody was moved, since this song or its singers had changed. Have another look."
        </p>
      }
      <button type="button" on.click={on.close()}>"Close"</button>
      if @offered is some(idea) {
        <button class="primary" on.click={await apply(idea, event)}>"Apply this cast"</button>
      }
    </footer>
  </Dialog>
}

view KeptParts(sections: [Section], kept: Set<PartId>, on.change: Set<PartId>) {
  live sung = sections.filter(section => not section.singers.is_empty())

  fn set_kept(id: PartId, is_kept: Bool) {
    var next = copy kept
    if is_kept { next.add(id) } else { next.swap_remove(id) }
    on.change(next)
  }

  if not @sung.is_empty() {
    <fieldset>
      <legend>"Parts to keep as they are"</legend>
      <div class="row">
        for section in @sung {
          <label>
            <input
              type="checkbox"
              aria-label="Keep {section.name}"
              checked={kept.has(section.id)}
              on.change={set_kept(section.id, checked)}
            />
            {section.name}
          </label>
        }
      </div>
    </fieldset>
  }
}

view LeftOutSingers(free: [Singer], left_out: Set<Text>, on.change: Set<Text>) {
  var search = ""
  live options = free.map(singer => Option { value: singer.id, label: singer.name })

  // The field only lists the free singers, so it has nothing to say about the rest.
  fn set_left_out(picked: [Option]) {
    unlisted = left_out.keys().filter(id => not free.any(singer => singer.id == id))
    on.change(Set.of(unlisted + picked.map(it => it.value)))
  }

  <div class="left-out">
    <label for="left-out">"Singers to leave out"</label>
    <MultiSelect
      id="left-out"
      placeholder="Choose by name"
      chosen={@options.filter(it => left_out.has(it.value))}
      options={@options.filter(it => text_search.contains(it.label, @search))}
      on.search={@search = value}
      on.change={set_left_out(value)}
    />
  </div>
}
