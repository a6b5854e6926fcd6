// Finds the best cast of some singers on some parts, by trying each shift.
import ./arrangement { Part }
import ./fit { Shift, Singer, Window }
import ./flows
import ./lineup { Cast }

// `short` has the most parts that can be filled, which isn't all of them.
pub type Finding = best(Cast) | short(Int)

// What a shift allows: how many parts can be filled, and how many singers fit a part.
data Trial { shift: Shift, filled: Int, singing: Int }

// `now` is the present cast, and `window` has the shifts to try.
pub fn best_cast(parts: [Part], singers: [Singer], now: Cast, window: Window) -> Finding {
  require not window.is_empty()

  var trials = List<Trial>()
  for shift in window.lowest..=window.highest { trials.push(try_shift(parts, singers, shift)) }

  // A part takes any number of singers, so once each has one, everyone who fits a part can sing.
  workable = trials.filter(it => it.filled >= parts.size)
  most = workable.max_by(it => it.singing)?.singing
    else return :short(trials.max_by(it => it.filled)?.filled else panic("the window has a shift"))

  // A cast that also works nearer the written key is matched or beaten there. So the winner's shift
  // is the one that the song would be suggested in.
  winner = workable
      .filter(it => it.singing == most and offers_more(parts, singers, window, it.shift))
      .map(it => (rank(parts, singers, now, it.shift), it.shift))
      .min()
    else panic("the nearest shift with the most singers offers more")

  :best(cast_at(parts, singers, now, winner.1))
}

// Whether the shift allows anything that the next one toward the written key doesn't.
fn offers_more(parts: [Part], singers: [Singer], window: Window, shift: Shift) -> Bool {
  if shift == 0 { return true }
  nearer = if shift < 0 { shift + 1 } else { shift - 1 }
  not window.has(nearer) or singers.any(singer => {
    parts.any(part => fits(singer, part, shift) and not fits(singer, part, nearer))
  })
}

// The best shift has the least rank. How voices suit their parts has no say in that, and a flow is
// several times quicker to find without it.
fn rank(parts: [Part], singers: [Singer], now: Cast, shift: Shift) -> (Int, Int, Int) {
  cast = flows.cheapest_cast(parts, singers, now, shift, weighs_voices: false)
  staying = cast.count((singer_id, part_id) => now.get(singer_id) == part_id)
  squares = parts.sum(part => cast.count((_, part_id) => part_id == part.id).pow(2))
  (-staying, squares, shift.abs())
}

fn fits(singer: Singer, part: Part, shift: Shift) -> Bool {
  singer.range is some(voice) and fit.voice_window(part.range, voice).has(shift)
}

fn count_fitting(parts: [Part], singers: [Singer], shift: Shift) -> Int {
  singers.count(singer => parts.any(part => fits(singer, part, shift)))
}

fn try_shift(parts: [Part], singers: [Singer], shift: Shift) -> Trial {
  starved = flows.starved_parts(parts, singers, shift)
  Trial {
    shift,
    filled: parts.size - starved.size + count_fitting(starved, singers, shift),
    singing: count_fitting(parts, singers, shift),
  }
}

fn cast_at(parts: [Part], singers: [Singer], now: Cast, shift: Shift) -> Cast {
  cast = flows.cheapest_cast(parts, singers, now, shift)
  is_everyone_placed = singers.all(singer => match cast.get(singer.id) {
    some(part_id) => parts.any(part => part.id == part_id and fits(singer, part, shift))
    none => not parts.any(part => fits(singer, part, shift))
  })

  is_filled = parts.all(part => singers.any(singer => cast.get(singer.id) == part.id))
  if not (is_everyone_placed and is_filled) { panic("the cheapest flow is a cast that works") }
  cast
}
