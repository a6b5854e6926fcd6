// What a proposal has to keep to. The claims in proposal.stet use these definitions, and the code
// doesn't.
import ./arrangement { Part, PartId }
import ./cast_spec { count_filled, count_singing, fills, fills_all, sings_any, strains_nobody }
import ./counting
import ./fit { Singer }
import ./lineup { Cast, Lineup }
import ./proposal { Choices }

// A song, this year's singers, and the director's choices.
pub spec data Brief { before: Lineup, singers: List<Singer>, choices: Choices }

pub spec fn Brief.keeps(self, part_id: PartId) -> Bool {
  @choices.kept.has(part_id) and any _, sung in @before.cast { sung == part_id }
}

pub spec fn Brief.open_parts(self) -> [Part] { @before.parts.filter(part => not @keeps(part.id)) }

pub spec fn Brief.is_fixed(self, singer: Singer) -> Bool {
  singer.range is none or (@before.cast.get(singer.id) is some(part_id) and @keeps(part_id))
}

spec fn Brief.allows(self, singer: Singer, place: PartId?) -> Bool {
  if @is_fixed(singer) { return place == @before.cast.get(singer.id) }
  place is none
    or (not @choices.left_out.has(singer.id) and any part in @open_parts() { part.id == place })
}

pub spec fn Brief.is_respected_by(self, cast: Cast) -> Bool {
  (every singer in @singers { @allows(singer, cast.get(singer.id)) }) and every id, _ in cast {
    any singer in @singers { singer.id == id }
  }
}

// The cast respects her choices, and the shift keeps everyone in range.
pub spec fn Brief.can_be_sung(self, cast: Cast, shift: Int) -> Bool {
  @is_respected_by(cast) and strains_nobody(cast, @before.parts, @singers, shift)
}

pub spec fn Brief.works(self, cast: Cast, shift: Int) -> Bool {
  @can_be_sung(cast, shift) and fills_all(cast, @open_parts(), @singers)
}

pub spec fn Brief.head_count(self, cast: Cast) -> Int {
  @singers.count(singer => cast.has(singer.id))
}

// ## Why it's enough to search the open parts

pub spec fn Brief.is_willing(self, singer: Singer) -> Bool {
  not @is_fixed(singer) and not @choices.left_out.has(singer.id)
}

pub spec fn Brief.fixed(self) -> [Singer] { @singers.filter(singer => @is_fixed(singer)) }
pub spec fn Brief.willing(self) -> [Singer] { @singers.filter(singer => @is_willing(singer)) }

pub proof fn ranges_split(brief: Brief, cast: Cast, shift: Int) {
  require brief.is_respected_by(cast)

  claim strains_nobody(cast, brief.before.parts, brief.singers, shift)
    == (strains_nobody(brief.before.cast, brief.before.parts, brief.fixed(), shift)
      and strains_nobody(cast, brief.open_parts(), brief.willing(), shift))
}

pub proof fn only_the_willing_fill_open_parts(brief: Brief, cast: Cast) {
  require brief.is_respected_by(cast)

  spec open = brief.open_parts()
  claim fills_all(cast, open, brief.singers) == fills_all(cast, open, brief.willing())
  claim count_filled(cast, open, brief.singers) == count_filled(cast, open, brief.willing())

  prove every part in open {
    fills(cast, part, brief.singers) == fills(cast, part, brief.willing())
  }

  count_same(
    open,
    part => fills(cast, part, brief.singers),
    part => fills(cast, part, brief.willing()),
  )
}

pub proof fn head_count_splits(brief: Brief, cast: Cast) {
  require brief.is_respected_by(cast)

  claim brief.head_count(cast)
    == count_singing(cast, brief.open_parts(), brief.willing())
      + brief.singers.count(it => brief.is_fixed(it) and brief.before.cast.has(it.id))

  counting.count_splits(brief.singers, it => brief.is_willing(it), it => cast.has(it.id))
  count_same(brief.willing(), it => cast.has(it.id), it => sings_any(cast, it, brief.open_parts()))
  count_same(
    brief.singers,
    it => cast.has(it.id) and not brief.is_willing(it),
    it => brief.is_fixed(it) and brief.before.cast.has(it.id),
  )
}
