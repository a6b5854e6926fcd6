// Offers a director the best few changes of cast for a song that isn't ready.
import calls { Seen }
import icons { Icon }
import ../../share/advice { Advice, Move }
import ../../share/fit { Section }
import ../../src/book { Song }
import ../../src/casting
import ./wording

const most_shown = 3

pub view AdviceList(song: Song) {
  live ideas = advice.for_song(song.sections, song.available, song.key_choice.shift)

  if not @ideas.is_empty() {
    <div class="stack">
      <h2>"What would help"</h2>
      <ul class="list advice">
        for idea in @ideas[..min(most_shown, @ideas.size)] key identity(idea) {
          <AdviceRow song={song} idea={idea}/>
        }
      </ul>
    </div>
  }
}

// The words can't be the key, since an old book may have two singers with the same name.
fn identity(idea: Advice) -> Text {
  idea.moves.map(move => "{move.singer.id} {move.to else -1}").join(" ")
}

view AdviceRow(song: Song, idea: Advice) {
  live words = describe(song.sections, idea)
  live sung = wording.in_key(song.arrangement.written_key, idea.shift)

  <li>
    <Icon name={icons.lightbulb}/>
    <div>
      <span>{@words}</span>
      <small>
        if idea.status is :ready {
          "It would be ready {@sung}."
        } else {
          "It wouldn't be ready yet, but would work so far {@sung}."
        }
        if song.key_choice.shift is some(chosen) {
          if chosen == idea.shift {
            " That's the chosen key."
          } else {
            " The chosen key wouldn't fit."
          }
        }
      </small>
    </div>
    <button
      aria-label="Apply: {@words}"
      on.click={
        // allow(unchecked-edit): Advice is worked out again at each refresh, and goes if it's stale.
        await Server.casting.recast(song.id, Seen.of(song.sections), idea)
      }
    >
      "Apply"
    </button>
  </li>
}

fn describe(sections: [Section], idea: Advice) -> Text {
  idea.moves
    .sorted_by(move => move.to is none)
    .map(move => describe_move(sections, move))
    .join(", and ")
}

fn describe_move(sections: [Section], move: Move) -> Text {
  name = move.singer.name
  to = sections.first_where(it => it.id == move.to) else return "{name} sits this one out"
  from = fit.section_of(sections, move.singer.id) else return "{name} sings {to.name}"
  "{name} moves from {from.name} to {to.name}"
}
