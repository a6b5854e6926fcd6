// What the server does with a proposed cast, however old the screen that sent it.
import calls { Edit }
import server/scenarios
import ../share/arrangement { Arrangement, Part }
import ../share/examples { notes }
import ../share/fit { Shift }
import ./account
import ./group { Group, alto, bass, new_singer, shenandoah, soprano }
import ./main { play }
import ./people { invited }
import ./roster

with scenarios

test "applying a proposal adds, moves and drops singers, in that song alone" {
  play(() => {
    (choir, nat) = (Group.uncast(), new_singer("nat", "C4-C5"))
    other = choir.with_song(shenandoah())
    for song in [copy choir, copy other] {
      song.place(nat, none, soprano)
      song.place(choir.ali, none, bass)
    }

    choir.director.send(choir.applying(choir.proposed()))
    expect choir.cast() == ["Soprano: sue", "Alto: ali", "Bass: bob"]
    expect other.cast() == ["Soprano: nat", "Alto: ", "Bass: ali"]
  })
}

type Upset =
  | other_shift
  | no_key
  | singer_left
  | singer_placed
  | part_added
  | part_corrected
  | part_renamed
  | key_corrected

test "a proposal that's out of date moves nobody" {
  set_time_limit(120s)
  play(() => {
    choir = Group.uncast()
    applying = choir.applying(choir.proposed())
    match Upset.all[each(0..Upset.all.size)] {
      :other_shift => choir.sue.set_range("G3-E5")
      :no_key => choir.sue.set_range("G3-C5")
      :singer_left => choir.director.send(Server.roster.set_singing(choir.bob.id, false))
      :singer_placed => invited("dee", :director).0.send(choir.placing(choir.ali, none, alto))
      :part_added =>
        choir.correct(it => it.parts.push(Part { id: 4, name: "Tenor", range: notes("C3-G4") }))
      :part_corrected => choir.correct(it => { it.parts[1].range = notes("A3-A4") })
      :part_renamed => choir.correct(it => { it.parts[1].name = "Solo" })
      :key_corrected => choir.correct(it => { it.written_key = :b_minor })
    }

    before = choir.cast()
    expect choir.director.send(applying) fails e and e.code == "changed_elsewhere"
    expect choir.cast() == before
  })
}

test "a proposal is refused if a key has been chosen or cleared since it was shown" {
  play(() => {
    (choir, _) = (Group(), new_singer("tia", "C4-A5"))
    (was, now): (Shift?, Shift?) = each((none, some(-3)), (some(-3), none))
    choir.choose(was)
    applying = choir.applying(choir.proposed())  // Tia joins, down 2 in either case.
    choir.choose(now)
    expect choir.director.send(applying) fails e and e.code == "changed_elsewhere"
    expect choir.cast()[0] == "Soprano: sue"
  })
}

test "a proposal is refused if a narrower range would lose the chosen key that it showed" {
  play(() => {
    (choir, tia) = (Group(), new_singer("tia", "A3-A5"))
    choir.choose(-3)
    idea = choir.proposed()
    tia.set_range("C4-A5")
    expect idea.shift == -3
    expect choir.director.send(choir.applying(idea)) fails e and e.code == "changed_elsewhere"
    expect choir.cast()[0] == "Soprano: sue"
  })
}

test "a proposal is refused if only its status would differ" {
  play(() => {
    (choir, pia) = (Group.uncast(), new_singer("pia", "?"))
    choir.place(pia, none, alto)
    applying = choir.applying(choir.proposed())
    pia.set_range("F3-D5")
    expect choir.director.send(applying) fails e and e.code == "changed_elsewhere"
    expect choir.cast() == ["Soprano: ", "Alto: pia", "Bass: "]
  })
}

test "a proposal is still applied after changes that leave it as it was shown" {
  play(() => {
    (choir, nat) = (Group.uncast(), new_singer("nat", "C4-C5"))
    if each(false, true) { choir.place(choir.ali, none, alto) }
    applying = choir.applying(choir.proposed())
    choir.ali.set_range("G3-D5")
    _ = choir.ali.client.send(Server.account.rename(Edit.of("ali", "Alison")))
    choir.director.send(Server.roster.set_singing(nat.id, false))
    _ = new_singer("tia", "C4-A5")
    choir.correct(it => { it.title = "Oh Shenandoah" })
    choir.director.send(applying)
    expect choir.cast() == ["Soprano: sue", "Alto: Alison", "Bass: bob"]
    expect choir.song().status is :ready and choir.song().suggested_shift == -2
  })
}

test "a caller who skips the page can't cast a singer on a part that the song doesn't have" {
  play(() => {
    choir = Group.uncast()
    var idea = choir.proposed()
    idea.cast[new_singer("tia", "C4-A5").id] = 4
    expect choir.director.send(choir.applying(idea)) fails e
      and e.message == "That part has been removed from the song."
    expect choir.cast() == ["Soprano: ", "Alto: ", "Bass: "]
  })
}
