// Proposes a whole cast for a song, within the director's choices.
import ./arrangement { Part, PartId }
import ./fit { Shift, Singer, Status }
import ./lineup { Cast, Lineup }
import ./search

// The parts that she keeps, and the ids of the singers whom she leaves out. A choice that doesn't
// apply, such as keeping an empty part, has no effect.
pub data Choices { kept: Set<PartId> = Set(), left_out: Set<Text> = Set() }

// A cast for the whole song, and how the song would stand with it.
pub data Proposal { before: Lineup, cast: Cast, status: Status, shift: Shift }

pub fn Proposal.changes_nothing(self) -> Bool { @cast == @before.cast }

pub type Outcome =
  | found(Proposal)
  | kept_parts_have_no_key
  | too_few_singers(filled: Int, open: Int)  // At best, that many of the open parts can be filled.

pub fn Choices.is_open(self, before: Lineup, part: Part) -> Bool {
  not @kept.has(part.id) or not before.cast.any((_, part_id) => part_id == part.id)
}

// Someone who isn't free stays as she is.
pub fn Choices.is_free(self, before: Lineup, singer: Singer) -> Bool {
  singer.range is not none
    and not (before.cast.get(singer.id) is some(part_id) and @kept.has(part_id))
}

// `singers` is this year's list.
pub fn for_song(before: Lineup, singers: [Singer], choices: Choices) -> Outcome {
  fixed = singers.filter(singer => not choices.is_free(before, singer))
  window = fit.song_window(lineup.gather(before.parts, fixed, before.cast))
  if window.is_empty() { return :kept_parts_have_no_key }

  open = before.parts.filter(part => choices.is_open(before, part))
  willing = singers.filter(it => choices.is_free(before, it) and not choices.left_out.has(it.id))
  var cast = match search.best_cast(open, willing, before.cast, window) {
    :best(found) => found
    :short(filled) => return :too_few_singers(filled, open.size)
  }

  for singer in fixed {
    if before.cast.get(singer.id) is some(part_id) { cast[singer.id] = part_id }
  }

  sections = lineup.gather(before.parts, singers, cast)
  shift = fit.suggested_shift(sections) else panic("the cast works at the shift it was found for")
  :found(Proposal { before, cast, status: fit.status(sections), shift })
}

pub type Absence = left_out | no_range | no_part_fits

// Why a proposal gives this singer no part.
pub fn Choices.why_absent(self, singer: Singer) -> Absence {
  if singer.range is none { return :no_range }
  if @left_out.has(singer.id) { :left_out } else { :no_part_fits }
}
