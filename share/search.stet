// Finds the best cast of some singers on some parts, by trying each shift.
import ./arrangement { Part }
import ./cast_spec { can_sing, count_filled, count_singing, fills_all, strains_nobody }
import ./counting
import ./fit { Shift, Singer, Window }
import ./flows
import ./lineup { Cast }

// `short` has the most parts that can be filled, which isn't all of them.
pub type Finding = best(Cast, Shift) | short(Int)

// What a shift allows: how many parts can be filled, and how many singers fit a part.
data Trial { shift: Shift, filled: Int, singing: Int }

spec fn is_working(cast: Cast, parts: [Part], singers: [Singer], shift: Int) -> Bool {
  strains_nobody(cast, parts, singers, shift)
    and fills_all(cast, parts, singers)
    and every id, part_id in cast {
      (any singer in singers { singer.id == id }) and any part in parts { part.id == part_id }
    }
}

// `now` is the present cast, and `window` has the shifts to try.
pub fn best_cast(parts: [Part], singers: [Singer], now: Cast, window: Window) -> Finding {
  require not window.is_empty()
  proved require parts.all_distinct(part => part.id)

  claim if result is :best(cast, shift) {
    window.has(shift) and is_working(cast, parts, singers, shift)
  }

  claim if result is :short(filled) { filled < parts.size }
  claim every other: Cast {
    every shift: Shift {
      if window.has(shift) and strains_nobody(other, parts, singers, shift) {
        match result {
          :best(cast, _) => not fills_all(other, parts, singers)
            or count_singing(other, parts, singers) <= count_singing(cast, parts, singers)
          :short(filled) => count_filled(other, parts, singers) <= filled
        }
      }
    }
  }

  trials = List.filled_by(
    window.highest - window.lowest + 1,
    i => try_shift(parts, singers, window.lowest + i),
  )
  prove every shift: Shift {
    if window.has(shift) {
      trials[shift - window.lowest] == try_shift(parts, singers, shift)
    }
  }

  // A part takes any number of singers, so once each has one, everyone who fits a part can sing.
  workable = trials.filter(it => it.filled >= parts.size)
  most = workable.max_by(it => it.singing)?.singing
    else return :short(trials.max_by(it => it.filled)?.filled else panic("the window has a shift"))

  // A cast that also works nearer the written key is matched or beaten there. So the winner's shift
  // is the one that the song would be suggested in.
  contenders =
    workable.filter(it => it.singing == most and offers_more(parts, singers, window, it.shift))
  winner = contenders.min_by(it => rank(parts, singers, now, it.shift))
    else panic("the nearest shift with the most singers offers more")
  prove trials.has(winner) and winner.singing == most
  prove count_fitting(parts, singers, winner.shift) == most
  prove every other: Cast {
    if fills_all(other, parts, singers) { count_filled(other, parts, singers) == parts.size }
  }

  prove every shift: Shift {
    if window.has(shift) and try_shift(parts, singers, shift).filled >= parts.size {
      try_shift(parts, singers, shift).singing <= most
    }
  }

  :best(cast_at(parts, singers, now, winner.shift), winner.shift)
}

// Whether the shift allows anything that the next one toward the written key doesn't.
fn offers_more(parts: [Part], singers: [Singer], window: Window, shift: Shift) -> Bool {
  if shift == 0 { return true }
  nearer = if shift < 0 { shift + 1 } else { shift - 1 }
  not window.has(nearer) or singers.any(singer => {
    parts.any(part => fits(singer, part, shift) and not fits(singer, part, nearer))
  })
}

// The best shift has the least rank. How voices suit their parts has no say in that, and a flow is
// several times quicker to find without it.
fn rank(parts: [Part], singers: [Singer], now: Cast, shift: Shift) -> (Int, Int, Int, Int) {
  cast = flows.cheapest_cast(parts, singers, now, shift, weighs_voices: false)
  staying = cast.count((singer_id, part_id) => now.get(singer_id) == part_id)
  squares = parts.sum(part => cast.count((_, part_id) => part_id == part.id).pow(2))
  (-staying, squares, shift.abs(), shift)
}

fn fits(singer: Singer, part: Part, shift: Shift) -> Bool {
  claim result == can_sing(singer, part, shift)

  singer.range is some(voice) and fit.voice_window(part.range, voice).has(shift)
}

fn count_fitting(parts: [Part], singers: [Singer], shift: Shift) -> Int {
  singers.count(singer => parts.any(part => fits(singer, part, shift)))
}

proof fn only_those_who_fit_sing(cast: Cast, parts: [Part], singers: [Singer], shift: Shift) {
  require strains_nobody(cast, parts, singers, shift)

  claim count_singing(cast, parts, singers) <= count_fitting(parts, singers, shift)

  counting.weaker_test_counts_more(
    singers,
    singer => cast_spec.sings_any(cast, singer, parts),
    singer => parts.any(part => fits(singer, part, shift)),
  )
}

// Whichever parts are called starved, no more of them can be filled than there are singers who fit
// them. So a wrong flow could never hide a cast.
fn try_shift(parts: [Part], singers: [Singer], shift: Shift) -> Trial {
  proved require parts.all_distinct(part => part.id)

  claim result.shift == shift and result.singing == count_fitting(parts, singers, shift)
  claim every cast: Cast {
    if strains_nobody(cast, parts, singers, shift) {
      count_filled(cast, parts, singers) <= result.filled
        and count_singing(cast, parts, singers) <= result.singing
    }
  }

  starved_ids = flows.starved_parts(parts, singers, shift)
  starved = parts.filter(part => starved_ids.has(part.id))
  prove every cast: Cast {
    if strains_nobody(cast, parts, singers, shift) {
      count_filled(cast, parts, singers)
          <= parts.size - starved.size + count_fitting(starved, singers, shift)
        and count_singing(cast, parts, singers) <= count_fitting(parts, singers, shift)
    }
  } by {
    only_those_who_fit_sing(cast, parts, singers, shift)
    only_those_who_fit_sing(cast, starved, singers, shift)
    cast_spec.each_filled_part_takes_a_singer(cast, starved, singers)
    counting.most_outside(
      parts,
      part => starved_ids.has(part.id),
      part => cast_spec.fills(cast, part, singers),
    )
  }

  Trial {
    shift,
    filled: parts.size - starved.size + count_fitting(starved, singers, shift),
    singing: count_fitting(parts, singers, shift),
  }
}

fn cast_at(parts: [Part], singers: [Singer], now: Cast, shift: Shift) -> Cast {
  proved require parts.all_distinct(part => part.id)

  claim is_working(result, parts, singers, shift)
  claim count_singing(result, parts, singers) == count_fitting(parts, singers, shift)

  cast = flows.cheapest_cast(parts, singers, now, shift)
  has_no_stranger = cast.all((id, _) => singers.any(singer => singer.id == id))
  is_everyone_placed = singers.all(singer => match cast.get(singer.id) {
    some(part_id) => parts.any(part => part.id == part_id and fits(singer, part, shift))
    none => not parts.any(part => fits(singer, part, shift))
  })

  is_filled = parts.all(part => singers.any(singer => cast.get(singer.id) == part.id))
  if not (has_no_stranger and is_everyone_placed and is_filled) {
    panic("the cheapest flow is a cast that works")
  }

  cast
}
