// Proposes a whole cast for a song, within the director's choices.
import ./arrangement { Part, PartId }
import ./cast_spec { count_filled, count_singing, fills_all, strains_nobody }
import ./fit { Shift, Singer, Status }
import ./lineup { Cast, Lineup }
import ./proposal_spec { Brief }
import ./search

// The parts that she keeps, and the ids of the singers whom she leaves out. A choice that doesn't
// apply, such as keeping an empty part, has no effect.
pub data Choices { kept: Set<PartId> = Set(), left_out: Set<Text> = Set() }

// A cast for the whole song, and how the song would stand with it. `shift` is the one that it would
// be sung at.
pub data Proposal { before: Lineup, cast: Cast, status: Status, shift: Shift }

pub fn Proposal.changes_nothing(self) -> Bool { @cast == @before.cast }

pub type Outcome =
  | found(Proposal)
  | kept_parts_have_no_key
  | too_few_singers(filled: Int, open: Int)  // At best, that many of the open parts can be filled.

pub fn Choices.is_open(self, before: Lineup, part: Part) -> Bool {
  not @kept.has(part.id) or not before.cast.any((_, part_id) => part_id == part.id)
}

// Someone who isn't free stays as she is.
pub fn Choices.is_free(self, before: Lineup, singer: Singer) -> Bool {
  singer.range is not none
    and not (before.cast.get(singer.id) is some(part_id) and @kept.has(part_id))
}

// `singers` is this year's list.
pub fn for_song(before: Lineup, singers: [Singer], choices: Choices) -> Outcome {
  require have_distinct_ids(before.parts, singers)

  spec brief = Brief { before, singers, choices }
  claim if result is :found(idea) { idea.before == before and brief.works(idea.cast, idea.shift) }

  // It keeps the chosen key if its cast can sing that.
  claim if result is :found(idea) and before.chosen_shift is some(chosen) {
    (idea.shift == chosen) == strains_nobody(idea.cast, before.parts, singers, chosen)
  }

  // No working cast lets more people sing, and there's a proposal if any cast works.
  claim every other: Cast {
    every shift: Shift {
      if brief.works(other, shift) {
        result is :found(idea) and brief.head_count(other) <= brief.head_count(idea.cast)
      }
    }
  }

  // The kept parts are only blamed if no choice of singers for the others would help, and no cast
  // fills more parts than she's told.
  claim every other: Cast {
    every shift: Shift {
      if brief.can_be_sung(other, shift) {
        result is not :kept_parts_have_no_key
          and if result is :too_few_singers(filled, open) {
            count_filled(other, brief.open_parts(), singers) <= filled < open
              and open == brief.open_parts().size
          }
      }
    }
  }

  fixed = singers.filter(singer => not choices.is_free(before, singer))
  willing = singers.filter(it => choices.is_free(before, it) and not choices.left_out.has(it.id))
  open = before.parts.filter(part => choices.is_open(before, part))
  window = fit.song_window(lineup.gather(before.parts, fixed, before.cast))

  // Any cast that respects her choices is among those that the search looks at.
  prove identical(fixed[..], brief.fixed())
  prove identical(willing[..], brief.willing())
  prove identical(open[..], brief.open_parts())
  prove every other: Cast {
    every shift: Shift {
      if brief.can_be_sung(other, shift) {
        window.has(shift)
          and strains_nobody(other, open, willing, shift)
          and fills_all(other, open, singers) == fills_all(other, open, willing)
          and count_filled(other, open, singers) == count_filled(other, open, willing)
      }
    }
  } by {
    proposal_spec.ranges_split(brief, other, shift)
    proposal_spec.only_the_willing_fill_open_parts(brief, other)
  }

  if window.is_empty() { return :kept_parts_have_no_key }
  found = match search.best_cast(open, willing, before.cast, window) {
    :best(best, _) => best
    :short(filled) => return :too_few_singers(filled, open.size)
  }

  cast = with_fixed(found, fixed, before.cast)

  // The fixed singers add as many to this cast as to any other, so it's still the largest.
  prove brief.is_respected_by(cast)
  prove count_singing(cast, open, willing) == count_singing(found, open, willing) by {
    count_same(
      willing,
      it => cast_spec.sings_any(cast, it, open),
      it => cast_spec.sings_any(found, it, open),
    )
  }

  proof proposal_spec.only_the_willing_fill_open_parts(brief, cast)
  proof proposal_spec.head_count_splits(brief, cast)
  prove every other: Cast {
    every shift: Shift {
      if brief.works(other, shift) { brief.head_count(other) <= brief.head_count(cast) }
    }
  } by {
    proposal_spec.head_count_splits(brief, other)
  }

  sections = lineup.gather(before.parts, singers, cast)
  shift = fit.sung_shift(sections, before.chosen_shift)
    else panic("the cast works at the shift it was found for")
  :found(Proposal { before, cast, status: fit.status(sections), shift })
}

// Adds the singers who stay as they are now.
fn with_fixed(found: Cast, fixed: [Singer], now: Cast) -> Cast {
  claim every id: Text {
    result.get(id)
      == if now.has(id) and any it in fixed { it.id == id } { now.get(id) } else { found.get(id) }
  }

  var cast = copy found
  for done, singer in fixed {
    invariant every id: Text {
      cast.get(id)
        == if now.has(id) and any it in fixed[..done] { it.id == id } {
          now.get(id)
        } else {
          found.get(id)
        }
    }

    if now.get(singer.id) is some(part_id) { cast[singer.id] = part_id }
  }

  cast
}

fn have_distinct_ids(parts: [Part], singers: [Singer]) -> Bool {
  claim result
    == (parts.all_distinct(part => part.id) and singers.all_distinct(singer => singer.id))

  Set.of(parts.map(part => part.id)).size == parts.size
    and Set.of(singers.map(singer => singer.id)).size == singers.size
}

pub type Absence = left_out | no_range | no_part_fits

// Why a proposal gives this singer no part.
pub fn Choices.why_absent(self, singer: Singer) -> Absence {
  if singer.range is none { return :no_range }
  if @left_out.has(singer.id) { :left_out } else { :no_part_fits }
}
