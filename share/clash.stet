// Why a song has no key, and how near it comes to one.
import ./fit { Section, Shift, Window, nearly_suits_everyone, suits }

pub type Pull =
  | up       // It needs a higher key than some other part can take.
  | down     // It needs a lower one.
  | between  // Both of those, against different parts.
  | torn     // No shift suits its own singers, whatever the other parts do.
  | neither

// Each of the two could be sung by itself, but `higher` only in keys above all of `lower`'s.
spec fn are_opposed(higher: Section, lower: Section) -> Bool {
  (any shift: Shift { suits(higher, shift) })
    and (any shift: Shift { suits(lower, shift) })
    and every high: Shift {
      every low: Shift {
        if suits(higher, high) and suits(lower, low) { high > low }
      }
    }
}

// A torn part would clash with every other, so it isn't held against them.
fn is_above(higher: Section, lower: Section) -> Bool {
  claim result == are_opposed(higher, lower)

  (high, low) = (higher.window(), lower.window())
  not high.is_empty() and not low.is_empty() and high.lowest > low.highest
}

pub fn pull(section: Section, sections: [Section]) -> Pull {
  claim (result is :torn) == every shift: Shift { not suits(section, shift) }
  claim (result is :up | :between) == any other in sections { are_opposed(section, other) }
  claim (result is :down | :between) == any other in sections { are_opposed(other, section) }

  if section.window().is_empty() { return :torn }
  pulls_up = sections.any(other => is_above(section, other))
  pulls_down = sections.any(other => is_above(other, section))
  match (pulls_up, pulls_down) {
    (true, true) => :between
    (true, false) => :up
    (false, true) => :down
    (false, false) => :neither
  }
}

pub proof fn no_part_is_blamed_if_there_is_a_key(sections: [Section]) {
  require fit.suggested_shift(sections) is not none

  claim every section in sections { pull(section, sections) is :neither }
}

pub proof fn parts_are_named_if_there_is_no_key(sections: [Section]) {
  require fit.suggested_shift(sections) is none

  claim (any section in sections { pull(section, sections) is :torn })
    or ((any section in sections { pull(section, sections) is :up })
      and (any section in sections { pull(section, sections) is :down }))

  // Unless one is torn, the part that needs the highest key opposes the one that needs the lowest.
  if sections.any(section => section.window().is_empty()) { return }
  highest = sections.max_by(section => section.window().lowest) else return
  lowest = sections.min_by(section => section.window().highest) else return
  prove not fit.suits_everyone(sections, highest.window().lowest)
  prove is_above(highest, lowest)
  prove pull(highest, sections) is :up and pull(lowest, sections) is :down
}

// How many semitones beyond her range a shift takes the singer who is worst off.
pub fn stretch(window: Window, shift: Shift) -> Int {
  max(0, max(window.lowest - shift, shift - window.highest))
}

// For a song with no key, gives the shift that asks the least of that singer.
fn closest_shift(window: Window) -> Shift {
  claim every other: Shift { stretch(window, result) <= stretch(window, other) }

  (window.lowest + window.highest) / 2  // This rounds toward the written key.
}

pub data Miss { shift: Shift, stretch: Int }

// What a song with no key shows in place of a suggestion.
pub fn nearest_miss(sections: [Section]) -> Miss {
  claim (result.stretch > 0) == (fit.suggested_shift(sections) is none)

  // Nobody is out by more than it says, and no shift would ask less.
  claim nearly_suits_everyone(sections, result.shift, result.stretch)
  claim every other: Shift {
    every margin: Size {
      if nearly_suits_everyone(sections, other, margin) { result.stretch <= margin }
    }
  }

  // Any other shift that asks as little is further from the written key.
  claim every other: Shift {
    if result.stretch > 0 and nearly_suits_everyone(sections, other, result.stretch) {
      other == result.shift or other.abs() > result.shift.abs()
    }
  }

  window = fit.song_window(sections)
  shift = closest_shift(window)
  Miss { shift, stretch: stretch(window, shift) }
}
