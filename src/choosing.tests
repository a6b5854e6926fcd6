// What the server does with a song's chosen key, when it's chosen or cleared and when the song is
// rewritten. chosen_key.tests has what the screens say of it.
import server/scenarios { kill, start }
import ../share/examples { notes }
import ./group { Group, alto, bass, move_parts, new_singer, shenandoah }
import ./main { play }
import ./people { invited }
import ./songs

with scenarios

test "a choice is replaced or cleared, lasts through a restart, and changes nothing else" {
  play(() => {
    choir = Group()
    water_night = choir.with_copy("Water Night")
    (before, other) = (choir.song(), water_night.song())
    shifts: List<Shift?> = [-3, -2, none]
    for shift in shifts {
      choir.choose(shift)
      kill()
      start([])
      after = choir.song()
      expect after.key_choice.shift == shift
      expect after == book.Song { ..before, shift: shift else -2, key_choice: after.key_choice }
      expect water_night.song() == other
    }
  })
}

test "a shift that doesn't suit everyone can't be chosen" {
  play(() => {
    choir = Group()
    for shift in [-72, -4, -1, 0, 72] {
      expect choir.choose(shift) fails e and e.message == "That key would put someone out of range."
    }

    expect choir.song().key_choice == KeyChoice {}
  })
}

test "a song that isn't ready can have its key cleared, but not chosen" {
  set_time_limit(120s)
  play(() => {
    choir = Group()
    choir.choose(-3)
    match each(0..3) {
      0 => choir.place(choir.bob, bass, none)
      1 => choir.place(new_singer("pia", "?"), none, alto)
      else => choir.bob.set_range("A2-E4")
    }

    expect choir.song().key_choice.shift == -3
    choir.choose(none)
    expect choir.choose(-2) fails e
      and e.message == "A key can only be chosen for a song that's ready."
    expect choir.song().key_choice.shift is none
  })
}

test "a singer or an arranger can't choose a key, or clear one" {
  play(() => {
    choir = Group()
    client = each(copy choir.sue.client, copy choir.arranger)
    expect client.send(choir.choosing(-3)) fails e and e.kind is :forbidden
    choir.choose(-3)
    expect client.send(choir.choosing(none)) fails e and e.kind is :forbidden
    expect choir.song().key_choice.shift == -3
  })
}

test "nothing is saved if the choice has changed since it was shown, even if it has changed back" {
  play(() => {
    (choir, (dee, _)) = (Group(), invited("dee", :director))
    (down_two, clearing) = (choir.choosing(-2), choir.choosing(none))
    choir.choose(-3)
    for stale in [copy down_two, clearing] {
      expect dee.send(stale) fails e and e.code == "changed_elsewhere"
      expect choir.song().key_choice.shift == -3
    }

    choir.choose(none)
    expect dee.send(down_two) fails e and e.code == "changed_elsewhere"
    expect choir.song().key_choice.shift is none
  })
}

test "choosing the same key again, or correcting the song, doesn't stop another director" {
  play(() => {
    (choir, (dee, _)) = (Group(), invited("dee", :director))
    choir.choose(-3)
    down_two = choir.choosing(-2)
    choir.choose(-3)
    choir.correct(it => { it.title = "Oh Shenandoah" })
    dee.send(down_two)
    expect choir.song().key_choice.shift == -2
  })
}

test "the arranger who added a song can still delete it once its key is chosen" {
  play(() => {
    choir = Group()
    choir.choose(-3)
    clearing = choir.choosing(none)
    choir.arranger.send(Server.songs.delete(choir.song_id, Seen.of(shenandoah())))
    expect choir.director.send(clearing) fails e and e.kind is :not_found
  })
}

// ## When the song is rewritten higher or lower

test "any other correction leaves the chosen shift alone, even if several add up to a rewrite" {
  set_time_limit(120s)
  play(() => {
    choir = Group()
    choir.choose(-3)
    chosen = choir.song().key_choice
    match each(0..4) {
      0 => choir.correct(it => { it.parts[0].range = notes("C4-F5") })
      1 => choir.correct(it => { it.written_key = :e_flat_major })
      2 => choir.correct(it => {
        move_parts(edit it, -2)
        for edit part in it.parts { part.id += 10 }
      })
      else => for i, range in ["C4-F5", "G3-A4", "F2-A3"] {
        choir.correct(it => { it.parts[i].range = notes(range) })
      }
    }

    expect choir.song().key_choice == chosen
  })
}

test "a rewrite that would take the chosen shift past six octaves is refused" {
  set_time_limit(120s)
  play(() => {
    (choir, sign) = (Group(), each(-1, 1))
    choir.sue.set_range("C1-C7")
    choir.ali.set_range("C1-C7")
    choir.bob.set_range("C1-C7")
    one_note = notes(if sign == 1 { "C1-C1" } else { "C7-C7" })
    choir.correct(it => {
      for edit part in it.parts { part.range = one_note }
    })

    choir.choose(sign * 70)
    choir.correct(it => {
      for edit part in it.parts { part.range = notes("C4-D4") }
    })

    choir.correct(it => move_parts(edit it, -sign * 2))
    before = choir.song()
    expect before.key_choice.shift == sign * 72

    expect choir.correct(it => move_parts(edit it, -sign)) fails e
      and e.message.contains("more than six octaves")
    expect choir.song() == before
  })
}
