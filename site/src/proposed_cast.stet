// What a proposal would do to a song, or why there's none.
import ../../share/fit { Section, Shift, Status }
import ../../share/lineup { Lineup }
import ../../share/proposal { Absence, Choices, Outcome, Proposal }
import ../../src/book { Song }
import ./name_order { by_name }
import ./wording { ChoiceBadge, StatusBadge }

pub view OutcomeView(song: Song, choices: Choices, outcome: Outcome) {
  <div role="status">
    <p class="headline">{headline(outcome)}</p>
    if outcome is :found(idea) and idea.changes_nothing() {
      <p>"The present cast is the best, so there's nothing to apply."</p>
    }
  </div>
  if outcome is :found(idea) {
    <ProposedCast song={song} choices={choices} idea={idea}/>
  }
}

fn headline(outcome: Outcome) -> Text {
  match outcome {
    :found(idea) => head_count(idea)
    :kept_parts_have_no_key => "No cast works, since the kept parts have no key."
    :too_few_singers(filled, open) => "No cast works. At best, {filled} of the "
      + "{open.with_noun("open part", "open parts")} can be filled."
  }
}

// On a phone, the list of who wouldn't sing can be out of sight below the Apply button.
fn head_count(idea: Proposal) -> Text {
  singing = "This cast has {idea.cast.size.with_noun("singer", "singers")}"
  match idea.before.cast.count((singer_id, _) => not idea.cast.has(singer_id)) {
    0 => "{singing}."
    1 => "{singing}, and 1 would lose her part."
    losing => "{singing}, and {losing} would lose their parts."
  }
}

view ProposedCast(song: Song, choices: Choices, idea: Proposal) {
  live singers = by_name(song.available)
  live sections = lineup.gather(idea.before.parts, @singers, idea.cast)
  live absent = @singers.filter(singer => not idea.cast.has(singer.id))

  <dl class="standings">
    <Standing
      label="Now"
      before={idea.before}
      sections={song.sections}
      status={song.status}
      shift={song.shift}
    />
    <Standing
      label="Proposed"
      before={idea.before}
      sections={@sections}
      status={idea.status}
      shift={idea.shift}
    />
  </dl>
  <div class="parts">
    for section in @sections {
      <div role="group" aria-label="Proposed for {section.name}">
        <h3>{section.name}</h3>
        <ul>
          for singer in section.singers {
            <li>
              "{singer.name} "
              match fit.section_of(song.sections, singer.id) {
                none => <span class="badge success">"new"</span>
                some(was) if was.id != section.id => <span class="badge primary">
                  "moves from {was.name}"
                </span>
                else => if singer.range is none { <span class="muted">"(no range yet)"</span> }
              }
            </li>
          }
        </ul>
      </div>
    }
  </div>
  if not @absent.is_empty() {
    <div class="absent">
      <h3>"Wouldn't sing"</h3>
      <ul>
        for singer in @absent {
          <li>
            "{singer.name} "
            <span class="muted">"({reason(choices.why_absent(singer))}) "</span>
            if fit.section_of(song.sections, singer.id) is some(was) {
              <span class="badge danger">"loses {was.name}"</span>
            }
          </li>
        }
      </ul>
    </div>
  }
}

view Standing(label: Str, before: Lineup, sections: [Section], status: Status, shift: Shift?) {
  <div>
    <dt>{label}</dt>
    <dd><StatusBadge status={status}/></dd>
    if shift is some(sung) and not fit.is_too_early_for_key(sections, before.chosen_shift) {
      <dd>{wording.so_far(wording.in_key(before.written_key, sung), status)}</dd>
    }
    if before.chosen_shift is not none {
      <dd><ChoiceBadge chosen={before.chosen_shift} sung={shift}/></dd>
    }
  </div>
}

table reason(absence: Absence) -> Str {
  :left_out     => "left out"
  :no_range     => "no range yet"
  :no_part_fits => "no open part fits in this key"
}
