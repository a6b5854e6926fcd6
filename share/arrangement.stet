// What an arranger writes down about a song. A form shows the message that follows each `where`.
import ./keys { SongKey }
import ./pitch { Range }

pub const max_parts = 24

pub type Title = Text
  where not it.is_blank() and it.char_count() <= 120, "Enter a title of up to 120 characters."

pub type Credit = Text where it.char_count() <= 200, "Keep the credit to 200 characters."
pub type Remarks = Text where it.char_count() <= 2_000, "Keep the remarks to 2,000 characters."

pub type PartName = Text
  where not it.is_blank() and it.char_count() <= 40, "Name the part, in up to 40 characters."

// The page draws a new part's id at random. A part keeps it, and so keeps its singers, when it's
// renamed or moved.
pub const part_id_limit = 1 << 50
pub type PartId = Int where 0 <= it < part_id_limit

pub data Part { key id: PartId, name: PartName, range: Range }

pub data Arrangement {
  title: Title,
  credit: Credit = "",
  written_key: SongKey? = none,
  remarks: Remarks = "",
  parts: List<Part>,
}
  where 1 <= parts.size <= max_parts, "A song needs from 1 to 24 parts.",
    have_distinct_ids(parts), "Each part needs an id of its own."

fn have_distinct_ids(parts: [Part]) -> Bool {
  Set.of(parts.map(part => part.id)).size == parts.size
}

pub fn Arrangement.has_part(self, id: Int) -> Bool { @parts.any(part => part.id == id) }

// `after` has both ends of every part that stays this much higher, and at least one part stays. The
// claims use this definition, and the code doesn't.
pub spec fn is_rewrite(before: Arrangement, after: Arrangement, semitones: Int) -> Bool {
  semitones != 0
    and (any was in before.parts {
      any now in after.parts { now.id == was.id }
    })
    and every was in before.parts {
      every now in after.parts {
        if now.id == was.id {
          now.range.low == was.range.low + semitones
            and now.range.high == was.range.high + semitones
        }
      }
    }
}

// By how many semitones a correction raises the song, or none if it isn't a rewrite.
pub fn rewrite_distance(before: Arrangement, after: Arrangement) -> Int? {
  claim every semitones: Int {
    (result == semitones) == is_rewrite(before, after, semitones)
  }

  moves = before.parts.flat_map(was => {
    after.parts.filter(now => now.id == was.id).map(now => distances(was.range, now.range))
  })

  (semitones, _) = try moves.first()
  if semitones != 0 and moves.all(it => it == (semitones, semitones)) { semitones } else { none }
}

fn distances(from: Range, to: Range) -> (Int, Int) { (to.low - from.low, to.high - from.high) }
