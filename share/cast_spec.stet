// What it takes for a cast to work. The claims use these definitions, and the code doesn't.
import ./arrangement { Part }
import ./fit { Singer, is_in_range }
import ./lineup { Cast }

pub spec fn can_sing(singer: Singer, part: Part, shift: Int) -> Bool {
  singer.range is some(voice) and is_in_range(part.range, voice, shift)
}

// A singer with no range doesn't count.
pub spec fn sings(cast: Cast, singer: Singer, part: Part) -> Bool {
  singer.range is not none and cast.get(singer.id) == part.id
}

pub spec fn strains_nobody(cast: Cast, parts: [Part], singers: [Singer], shift: Int) -> Bool {
  every singer in singers {
    every part in parts {
      if sings(cast, singer, part) { can_sing(singer, part, shift) }
    }
  }
}

pub spec fn fills(cast: Cast, part: Part, singers: [Singer]) -> Bool {
  any singer in singers { sings(cast, singer, part) }
}

pub spec fn fills_all(cast: Cast, parts: [Part], singers: [Singer]) -> Bool {
  every part in parts { fills(cast, part, singers) }
}

pub spec fn count_filled(cast: Cast, parts: [Part], singers: [Singer]) -> Int {
  parts.count(part => fills(cast, part, singers))
}

pub spec fn sings_any(cast: Cast, singer: Singer, parts: [Part]) -> Bool {
  any part in parts { sings(cast, singer, part) }
}

pub spec fn count_singing(cast: Cast, parts: [Part], singers: [Singer]) -> Int {
  singers.count(singer => sings_any(cast, singer, parts))
}

// Nobody has two parts.
pub proof fn each_filled_part_takes_a_singer(cast: Cast, parts: [Part], singers: [Singer]) {
  require parts.all_distinct(part => part.id)

  claim count_filled(cast, parts, singers) <= count_singing(cast, parts, singers)

  if singers.is_empty() { return }
  (others, last) = (singers[..singers.size - 1], singers[singers.size - 1])
  each_filled_part_takes_a_singer(cast, parts, others)
  if parts.find_where(part => sings(cast, last, part)) is some(at) {
    count_differs_at(
      parts,
      at,
      part => fills(cast, part, singers),
      part => fills(cast, part, others),
    )
  } else {
    count_same(parts, part => fills(cast, part, singers), part => fills(cast, part, others))
  }
}
