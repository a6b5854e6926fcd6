// Plays a season of random changes, and compares the server's answers with a plain model that tries
// each shift in turn. The proofs don't cover how a song's singers are gathered from the store.
import calls { Edit }
import random
import server/scenarios
import ../share/arrangement { Arrangement, PartId }
import ../share/examples { notes }
import ../share/fit { Status }
import ../share/pitch { Range }
import ./group { Group, Member, alto, bass, new_singer, shenandoah, soprano }
import ./main { play }
import ./roster
import ./songs
import ./voices

data ModelSinger { member: Member, range: Range?, part: PartId? }
data Model { written: Arrangement, singers: List<ModelSinger> }

fn Model.works(self, shift: Int) -> Bool {
  for singer in @singers {
    voice = singer.range else continue
    part = @written.parts.first_where(it => it.id == singer.part) else continue
    if part.range.low + shift < voice.low or part.range.high + shift > voice.high { return false }
  }

  true
}

fn Model.shift(self) -> Int? {
  for size in 0..100 {
    if @works(-size) { return -size }
    if @works(size) { return size }
  }

  none
}

fn Model.status(self) -> Status {
  if @shift() is none { return :no_key }
  if @written.parts.any(part => @singers.all(it => it.part != part.id)) { return :needs_singers }
  if @singers.any(it => it.part is not none and it.range is none) { :needs_ranges } else { :ready }
}

// Makes one change, both on the server and in the model.
fn Model.step(edit self, choir: Group, seed: Int) {
  var rng = random.new(seed)
  edit singer = @singers[rng.below(@singers.size)]
  low = 52 + rng.below(8)
  match rng.below(8) {
    0 | 1 => {
      range = Range { low: low - 4, high: low + 12 + rng.below(8) }
      singer.range = singer.member.client.send(Server.voices.save(Edit.of(singer.range, range)))
    }
    2 | 3 => {
      var corrected = copy @written
      corrected.parts[rng.below(3)].range = Range { low, high: low + 8 + rng.below(5) }
      @written =
        choir.arranger.send(Server.songs.correct(choir.song_id, Edit.of(@written, corrected)))
    }
    4 => {
      for is_singing in [false, true] {
        choir.director.send(Server.roster.set_singing(singer.member.id, is_singing))
      }

      singer.part = none
    }
    else => {
      to = [soprano, alto, bass][rng.below(3)]
      choir.place(singer.member, singer.part, to)
      singer.part = to
    }
  }
}

test "through a season of changes, the server agrees with trying every shift" with scenarios {
  set_time_limit(120s)
  play(() => {
    choir = Group()
    var model = Model {
      written: shenandoah(),
      singers: [
        ModelSinger { member: choir.sue, range: notes("G3-F5"), part: soprano },
        ModelSinger { member: choir.ali, range: notes("F3-D5"), part: alto },
        ModelSinger { member: choir.bob, range: notes("E2-E4"), part: bass },
      ],
    }

    var statuses_seen = Set<Text>()
    for turn in 0..600 {
      if turn % 150 == 75 {
        model.singers.push(ModelSinger {
          member: new_singer("new{turn}", "?"),
          range: none,
          part: none,
        })
      }

      model.step(choir, turn)
      song = choir.song()
      expect song.suggested_shift == model.shift() and song.status == model.status()
      statuses_seen.add(song.status.name)
    }

    expect statuses_seen.size == Status.all.size
  })
}
