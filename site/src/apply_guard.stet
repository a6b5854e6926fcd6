// When a press of "Apply this cast" is refused. An open proposal follows other people's changes,
// and the director may not have noticed one. So a press only applies the proposal that she knows.
import calls
import ../../share/proposal { Proposal }
import ../../src/casting

// She knows what's on offer when she opens the dialog, changes her choices or is refused. Once a
// different cast has been offered she knows none, even if hers comes back. A time with nothing on
// offer makes no difference, since there was no other cast to read.
type Known = whatever_is_offered | only(Proposal) | no_proposal

fn Known.after_showing(self, offered: Proposal?) -> Known {
  match (self, offered) {
    (:whatever_is_offered, some(idea)) => :only(idea)
    (:whatever_is_offered, none) => :no_proposal
    (:only(known), some(idea)) if idea != known => :no_proposal
    else => self
  }
}

// `offered` is the proposal on the screen, if there's one to apply.
pub helper apply_guard(song_id: Str, offered: Proposal?) {
  var known = Known.whatever_is_offered
  var refused_at: MonotonicTime? = none
  pub var refusals = 0  // since she last changed her choices or sent a proposal

  // A press keeps the song that it began with, so only a task sees what a refusal has brought.
  task follow_screen {
    restart on offered, @known

    @known = @known.after_showing(offered)
  }

  pub fn note_new_choices() {
    @known = :whatever_is_offered
    @refusals = 0
  }

  // Saves `idea` or refuses it, and returns whether it was saved.
  pub fn press(idea: Proposal, click: PointerEvent) -> Bool {
    if @refused_at is some(at) and is_double_press(click, at) { return false }
    if @known != :only(idea) { return refuse() }
    @refusals = 0

    // allow(unchecked-edit): `known` does the job of deciding_on, which lets some changes through.
    await Server.casting.apply_proposal(song_id, calls.Seen.of(idea)) catch refusal {
      if refusal.code != "changed_elsewhere" { fail refusal }
      return refuse()
    }

    true
  }

  fn refuse() -> Bool {
    @known = :whatever_is_offered
    @refused_at = Clock.monotonic()
    @refusals += 1
    false
  }
}

// Stet only drops the rest of a double press if that called a mutation. A mouse counts its own
// clicks, but a tap or a key can only be judged by how soon it comes.
fn is_double_press(click: PointerEvent, first_at: MonotonicTime) -> Bool {
  is_new_click = click.click_count == 1 and not click.touch
  not is_new_click and Clock.monotonic() - first_at < 500ms
}
