// People who act at the same moment. A scene is long, so `simulate` alone tries it in few orders.
// But each generated input runs in an order of its own, which is what `_order` is for.
import calls { Edit, ExportCall, Seen }
import tasks
import server/scenarios { Reply, TestClient }
import ../share/advice { Advice, Move }
import ../share/roles { Role }
import ./account { signed_in }
import ./book
import ./casting
import ./group { Group, alto, bass, move_parts, new_singer, shenandoah, soprano }
import ./main { play }
import ./people { id_of, invited }
import ./roster
import ./songs

with scenarios

fn at_once(first: concurrent fn() -> Reply, second: concurrent fn() -> Reply) -> (Reply, Reply) {
  simulate(only: [], () => tasks.all(() => first(), () => second()))
}

test "of two directors who move a singer at once, one is told that she has moved" (_order: u32) {
  play(() => {
    (choir, (dee, _)) = (Group(), invited("dee", :director))
    (to_alto, to_bass) = at_once(
      () => choir.director.post_call(choir.placing(choir.sue, soprano, alto)),
      () => dee.post_call(choir.placing(choir.sue, soprano, bass)),
    )
    if to_alto.status() == 200 {
      expect to_bass.status() != 200 and to_bass.contains("has just been changed")
      expect choir.cast() == ["Soprano: ", "Alto: ali sue", "Bass: bob"]
    } else {
      expect to_bass.status() == 200 and to_alto.contains("has just been changed")
      expect choir.cast() == ["Soprano: ", "Alto: ali", "Bass: bob sue"]
    }
  })
}

test "a singer who is assigned just as she leaves ends up with no part" (
  is_disabled: Bool,
  _order: u32,
) {
  play(() => {
    (choir, tom) = (Group(), new_singer("tom", "C3-A4"))
    leaving = if is_disabled {
      Server.people.set_disabled(tom.id, true)
    } else {
      Server.roster.set_singing(tom.id, false)
    }

    (placed, left) = at_once(
      () => choir.director.post_call(choir.placing(tom, none, bass)),
      () => choir.director.post_call(leaving),
    )
    expect placed.status() == 200 or placed.contains("isn't singing this year")
    expect left.status() == 200 and choir.cast()[2] == "Bass: bob"
  })
}

test "a singer who is assigned just as the part or its song goes ends up with no part" (
  is_deleted: Bool,
  _order: u32,
) {
  play(() => {
    (choir, tom) = (Group(), new_singer("tom", "C3-A4"))
    dropping_bass = choir.correcting(it => { _ = it.parts.remove(2) })
    (placed, removed) = at_once(
      () => choir.director.post_call(choir.placing(tom, none, bass)),
      () => if is_deleted {
        choir.arranger.post_call(Server.songs.delete(choir.song_id, Seen.of(shenandoah())))
      } else {
        choir.arranger.post_call(dropping_bass)
      },
    )
    refusal = if is_deleted { "isn't in the book any more" } else { "has been removed" }
    expect placed.status() == 200 or placed.contains(refusal)
    expect removed.status() == 200 and tom.client.send(Server.book.my_parts()).is_empty()
  })
}

test "a singer who is put back on the list just as she's disabled stays off it" (_order: u32) {
  play(() => {
    choir = Group()
    choir.director.send(Server.roster.set_singing(choir.bob.id, false))
    (put_back, disabled) = at_once(
      () => choir.director.post_call(Server.roster.set_singing(choir.bob.id, true)),
      () => choir.director.post_call(Server.people.set_disabled(choir.bob.id, true)),
    )
    expect put_back.status() == 200 or put_back.contains("Their account is disabled.")
    expect disabled.status() == 200 and choir.song().available.all(it => it.id != choir.bob.id)
  })
}

test "advice that's followed just as its singer leaves is applied whole or not at all" (
  _order: u32,
) {
  play(() => {
    (choir, viv) = (Group(), new_singer("viv", "C4-A5"))
    shown = choir.song()
    singers = Map.of(shown.available, it => (it.name, it))
    moves = [
      Move { singer: singers["sue"], to: alto },
      Move { singer: singers["viv"], to: soprano },
    ]
    idea = Advice { moves, status: :ready, shift: 0 }
    following = Server.casting.recast(choir.song_id, Seen.of(shown.sections), idea)
    (followed, left) = at_once(
      () => choir.director.post_call(following),
      () => choir.director.post_call(Server.roster.set_singing(viv.id, false)),
    )
    expect left.status() == 200
    if followed.status() == 200 {
      expect choir.cast() == ["Soprano: ", "Alto: ali sue", "Bass: bob"]
    } else {
      expect followed.contains("isn't singing this year")
      expect choir.cast() == ["Soprano: sue", "Alto: ali", "Bass: bob"]
    }
  })
}

test "of a proposal and a placing that arrive at once, one is refused and moves nobody" (
  _order: u32,
) {
  play(() => {
    (choir, (dee, _)) = (Group.uncast(), invited("dee", :director))
    applying = choir.applying(choir.proposed())
    (applied, placed) = at_once(
      () => choir.director.post_call(applying),
      () => dee.post_call(choir.placing(choir.sue, none, alto)),
    )
    if applied.status() == 200 {
      expect placed.status() != 200 and placed.contains("has just been changed")
      expect choir.cast() == ["Soprano: sue", "Alto: ali", "Bass: bob"]
    } else {
      expect placed.status() == 200 and applied.contains("have just changed")
      expect choir.cast() == ["Soprano: ", "Alto: sue", "Bass: "]
    }
  })
}

test "of two directors who choose a key at once, one is told that it has changed" (_order: u32) {
  play(() => {
    (choir, (dee, _)) = (Group(), invited("dee", :director))
    (down_three, down_two) = (choir.choosing(-3), choir.choosing(-2))
    (first, second) =
      at_once(() => choir.director.post_call(down_three), () => dee.post_call(down_two))
    (winner, loser) = if first.status() == 200 { (first, second) } else { (second, first) }
    expect winner.status() == 200 and loser.contains("has just been changed")
    expect choir.song().key_choice.shift == if first.status() == 200 { -3 } else { -2 }
  })
}

test "a key that's chosen just as the song is rewritten keeps its notes, or is refused" (
  _order: u32,
) {
  play(() => {
    choir = Group()
    choir.bob.set_range("C2-E4")  // so that down 2 suits everyone afterwards too
    down_two = choir.choosing(-2)
    rewriting = choir.correcting(it => move_parts(edit it, -2))
    (chosen, rewritten) =
      at_once(() => choir.director.post_call(down_two), () => choir.arranger.post_call(rewriting))
    expect rewritten.status() == 200
    if chosen.status() == 200 {
      expect choir.song().key_choice.shift == 0
    } else {
      expect chosen.contains("has just been changed") and choir.song().key_choice.shift is none
    }
  })
}

test "of two directors who remove each other at once, one is left" (
  is_disabled: Bool,
  _order: u32,
) {
  play(() => {
    ((ann, ann_id), (dee, dee_id)) = (invited("ann", :director), invited("dee", :director))
    (by_ann, by_dee) = at_once(
      () => ann.post_call(removing(dee_id, is_disabled)),
      () => dee.post_call(removing(ann_id, is_disabled)),
    )
    refusal = if is_disabled { 401 } else { 403 }
    expect [by_ann.status(), by_dee.status()].sorted() == [200, refusal]
    expect ann.post_call(Server.people.list()).status() == by_ann.status()
    expect dee.post_call(Server.people.list()).status() == by_dee.status()
  })
}

test "a director who invites another just as she's removed leaves no director's invitation" (
  is_disabled: Bool,
  _order: u32,
) {
  play(() => {
    (director, (eve, eve_id)) = (signed_in("director"), invited("eve", :director))
    (inviting, removed) = at_once(
      () => eve.post_call(Server.people.invite("spare", "spare@example.com", :director)),
      () => director.post_call(removing(eve_id, is_disabled)),
    )
    waiting = director.send(Server.people.list()).filter(it => it.is_invited)
    expect removed.status() == 200
    if inviting.status() == 200 {
      expect waiting.map(it => it.role) == [Role.singer]
    } else {
      expect inviting.status() == (if is_disabled { 401 } else { 403 }) and waiting.is_empty()
    }
  })
}

fn removing(id: Str, is_disabled: Bool) -> ExportCall<()> {
  if is_disabled {
    Server.people.set_disabled(id, true)
  } else {
    Server.people.set_role(id, :singer)
  }
}

test "of two people who take one name at once, one is refused" (is_invited: Bool, _order: u32) {
  play(() => {
    (director, (ann, _), (bo, _)) = (signed_in("director"), invited("ann"), invited("bo"))
    (first, second) = at_once(
      () => ann.post_call(Server.account.rename(Edit.of("ann", "Sam Lee"))),
      () => if is_invited {
        director.post_call(Server.people.invite("sam  lee", "sam@example.com", :singer))
      } else {
        bo.post_call(Server.account.rename(Edit.of("bo", "sam  lee")))
      },
    )
    (winner, loser) = if first.status() == 200 { (first, second) } else { (second, first) }
    expect winner.status() == 200 and loser.contains("Someone already has this name.")
    expect director.send(Server.people.list()).count(it => it.name is "Sam Lee" | "sam  lee") == 1
  })
}

test "of two people who are invited at one address at once, one is refused" (_order: u32) {
  play(() => {
    (director, (dee, _)) = (signed_in("director"), invited("dee", :director))
    (amy, ben) = at_once(
      () => director.post_call(Server.people.invite("Amy", "family@example.com", :singer)),
      () => dee.post_call(Server.people.invite("Ben", "family@example.com", :singer)),
    )
    (winner, loser) = if amy.status() == 200 { (amy, ben) } else { (ben, amy) }
    name = if amy.status() == 200 { "Amy" } else { "Ben" }
    expect winner.status() == 200 and loser.contains("{name} is already invited")
    expect director.send(Server.people.list()).filter(it => it.is_invited).map(it => it.name)
      == [name]
  })
}

test "a singer who is taken off the list just as it's read is shown once" (_order: u32) {
  play(() => {
    (director, tom) = (signed_in("director"), new_singer("tom", "?"))
    (listed, _) = at_once(
      () => director.post_call(Server.roster.everyone()),
      () => director.post_call(Server.roster.set_singing(tom.id, false)),
    )
    expect listed.body.split_text(tom.id).list().size == 2
  })
}

// These two queries need the accounts as well as the State, and the store gives those separately.
test "a list of people that's read during a change is as it was before, or as it is after" (
  change: PersonChange,
  is_roster: Bool,
  _order: u32,
) {
  play(() => {
    director = signed_in("director")
    changing = prepare(director, change)
    before = read_people(director, is_roster)
    (during, changed) =
      at_once(() => read_people(director, is_roster), () => director.post_call(changing))
    expect during.status() == 200 and changed.status() == 200
    expect during.body == before.body or during.body == read_people(director, is_roster).body
  })
}

fn read_people(director: TestClient, is_roster: Bool) -> Reply {
  if is_roster { return director.post_call(Server.roster.everyone()) }
  director.post_call(Server.people.list())
}

type PersonChange = invite | invite_again | withdraw | disable | enable | rest | come_back

// Invites Una, gets her ready for the change, and returns the call that makes it.
fn prepare(director: TestClient, change: PersonChange) -> ExportCall<()> {
  director.send(Server.people.invite("una", "una@example.com", :singer))
  id = id_of(director, "una")
  if change is :enable { director.send(Server.people.set_disabled(id, true)) }
  if change is :come_back { director.send(Server.roster.set_singing(id, false)) }
  match change {
    :invite => Server.people.invite("viv", "viv@example.com", :singer)
    :invite_again => Server.people.invite("UNA", "una@example.com", :arranger)
    :withdraw => Server.people.withdraw(id)
    :disable | :enable => Server.people.set_disabled(id, change is :disable)
    :rest | :come_back => Server.roster.set_singing(id, change is :come_back)
  }
}
