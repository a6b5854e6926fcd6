import tasks
import test_tabs { css }
import server/scenarios { becomes_true, wait }
import ./group { Group, alto, bass, new_singer, shenandoah, soprano }
import ./main { play }
import ./people { invited }
import ./roster

with scenarios

test "a singer who is given another part leaves the first, and the song is no longer ready" {
  play(() => {
    choir = Group()
    expect choir.song().status is :ready and choir.song().suggested_shift == -2
    choir.place(choir.sue, soprano, alto)
    expect choir.cast() == ["Soprano: ", "Alto: ali sue", "Bass: bob"]
    expect choir.song().status is :needs_singers
    choir.place(choir.ali, alto, none)
    expect choir.cast() == ["Soprano: ", "Alto: sue", "Bass: bob"]
  })
}

test "only a director assigns singers, or says who sings this year" {
  play(() => {
    choir = Group()
    no_change = Advice { moves: [], status: :ready, shift: -2 }
    for client in [copy choir.sue.client, copy choir.arranger] {
      for call in [
        choir.placing(choir.sue, soprano, alto),
        choir.placing(choir.sue, soprano, none),
        Server.casting.recast(choir.song_id, Seen.of(choir.song().sections), no_change),
        choir.applying(choir.proposed()),
        Server.roster.set_singing(choir.sue.id, false),
      ] {
        expect client.send(call) fails e and e.kind is :forbidden
      }
    }
  })
}

test "a part keeps its singers when it's renamed or moved, and loses them when it's removed" {
  play(() => {
    choir = Group()
    choir.correct(it => {
      _ = it.parts.remove(1)
      it.parts.swap(0, 1)
      it.parts[1].name = "Solo"
    })

    expect choir.cast() == ["Bass: bob", "Solo: sue"]
    expect choir.place(choir.ali, none, alto) fails e
      and e.message == "That part has been removed from the song."

    choir.correct(it => { it = shenandoah() })
    expect choir.cast() == ["Soprano: sue", "Alto: ", "Bass: bob"]
  })
}

test "a singer who leaves or is disabled gives up her parts, and can't be given one" {
  play(() => {
    choir = Group()
    id = copy choir.bob.id
    choir.director.send(
      each(Server.roster.set_singing(id, false), Server.people.set_disabled(id, true))
    )
    expect choir.cast()[2] == "Bass: " and choir.song().status is :needs_singers
    expect choir.place(choir.bob, none, bass) fails e
      and e.message == "That person isn't singing this year."
  })
}

test "someone whose account is disabled can't be one of this year's singers" {
  play(() => {
    choir = Group()
    choir.director.send(Server.people.set_disabled(choir.bob.id, true))
    expect choir.director.send(Server.roster.set_singing(choir.bob.id, true)) fails e
      and e.message.contains("Their account is disabled.")
  })
}

// ## Through the page

test "a director sees how well each singer suits a part, and recasts it" with test_tabs {
  play(() => {
    (choir, _, _) = (Group(), new_singer("viv", "C4-A5"), new_singer("nat", "C4-C5"))
    tab = choir.director.open_tab(choir.song_address())
    tab.click("Take sue off Soprano")
    expect tab.is_visible("Nobody is singing Soprano.")
    tab.click("Add a singer to Soprano")
    expect tab.texts(css("[role=menuitem] > span")).chunks(2).map(pair => pair.join(": ")) == [
      "viv: fits −2 to +2",
      "sue: fits −7 to −2",
      "ali from Alto: fits −9 to −5",
      "nat: part too wide",
      "bob from Bass: fits −22 to −15",
      "ari: no range yet",
    ]
    tab.click(css("[role=menuitem] > span", text: "viv"))
    expect tab.is_visible("Sing it in D major, as written")
  })
}

test "an arranger isn't offered the casting" with test_tabs {
  play(() => {
    choir = Group()
    tab = choir.arranger.open_tab(choir.song_address())
    expect not tab.is_visible("Add a singer to Soprano")
      and not tab.is_visible("Take sue off Soprano")
  })
}

test "a press that arrives after the singer has moved changes nothing, and says why"
    with test_tabs {
  play(() => {
    choir = Group()
    tab = choir.director.open_tab(choir.song_address())
    tab.set_network(:late_request(2s))
    tab.click("Take sue off Soprano")
    choir.place(choir.sue, soprano, alto)
    expect becomes_true(
      10s,
      () => tab.has_text(css("body"), "That singer's part has just been changed."),
    )
    expect choir.cast()[1] == "Alto: ali sue"
  })
}

test "a director follows advice, and the song stands as it promised" with test_tabs {
  play(() => {
    (choir, _) = (Group(), new_singer("viv", "C4-A5"))
    choir.bob.set_range("A2-E4")
    expect not choir.arranger.open_tab(choir.song_address()).is_visible("What would help")
    tab = choir.director.open_tab(choir.song_address())
    expect tab.texts(css(".advice div > *")) == [
      "viv sings Soprano, and sue sits this one out",
      "It would be ready in E major, up 2 semitones.",
    ]
    tab.click("Apply: viv sings Soprano, and sue sits this one out")
    expect tab.is_visible("Sing it in E major, up 2 semitones")
      and choir.cast()[0] == "Soprano: viv"
    expect tab.is_visible("It's the only key that keeps everyone in range.")
  })
}

test "advice that fills one of two empty parts says that it would only work so far" with test_tabs {
  play(() => {
    choir = Group.uncast()
    choir.place(choir.sue, none, alto)
    choir.place(choir.ali, none, alto)
    tab = choir.director.open_tab(choir.song_address())
    expect tab.texts(css(".advice div > *")) == [
      "bob sings Bass",
      "It wouldn't be ready yet, but would work so far in D major, as written.",
      "sue moves from Alto to Soprano",
      "It wouldn't be ready yet, but would work so far in C major, down 2 semitones.",
    ]
    tab.click("Apply: bob sings Bass")
    expect tab.texts(css(".advice div > *"))
      == ["sue moves from Alto to Soprano", "It would be ready in C major, down 2 semitones."]
  })
}

test "advice that's out of date moves nobody" {
  play(() => {
    (choir, viv) = (Group(), new_singer("viv", "C4-A5"))
    choir.bob.set_range("A2-E4")
    following = choir.following_advice()  // Viv takes Sue's place.
    choir.director.send(Server.roster.set_singing(viv.id, false))
    expect choir.director.send(following) fails e
      and e.message == "That person isn't singing this year."
    choir.bob.set_range("A2-F4")
    expect choir.director.send(following) fails e and e.code == "changed_elsewhere"
    expect choir.cast()[0] == "Soprano: sue"
  })
}

test "advice moves nobody if the singer that it brings in has just narrowed her range"
    with test_tabs {
  play(() => {
    (choir, viv) = (Group(), new_singer("viv", "C4-A5"))
    choir.bob.set_range("A2-E4")
    tab = choir.director.open_tab(choir.song_address())
    tab.set_network(:late_request(2s))
    tab.click("Apply: viv sings Soprano, and sue sits this one out")
    viv.set_range("C4-C5")
    wait(5s)
    expect choir.cast()[0] == "Soprano: sue"
    expect tab.has_text(css("body"), "This song or its singers have just changed.")
  })
}

test "advice is followed after its new singer's range has changed, only if its key still stands" {
  play(() => {
    (choir, viv) = (Group(), new_singer("viv", "C4-A5"))
    choir.place(choir.sue, soprano, none)
    following = choir.following_advice()  // Viv sings Soprano, as written.
    viv.set_range("C4-F♯5")               // The song would be ready, but a semitone lower.
    expect choir.director.send(following) fails e and e.code == "changed_elsewhere"
    viv.set_range("A3-C6")
    choir.director.send(following)
    expect choir.cast()[0] == "Soprano: viv" and choir.song().suggested_shift == 0
  })
}

test "advice promises the chosen key if that would fit, and leaves the choice alone"
    with test_tabs {
  play(() => {
    (choir, _) = (Group(), new_singer("viv", "C4-A5"))
    choir.choose(-3)
    choir.place(choir.sue, soprano, none)
    tab = choir.director.open_tab(choir.song_address())
    expect tab.texts(css(".advice div > *")) == [
      "sue sings Soprano",
      "It would be ready in B major, down 3 semitones. That's the chosen key.",
      "viv sings Soprano",
      "It would be ready in D major, as written. The chosen key wouldn't fit.",
    ]
    (name, key) = each(("sue", "B major, down 3 semitones"), ("viv", "D major, as written"))
    tab.click("Apply: {name} sings Soprano")
    expect tab.is_visible("Sing it in {key}") and choir.song().key_choice.shift == -3
  })
}

test "advice moves nobody if the chosen key that it promised has been cleared" {
  play(() => {
    choir = Group()
    choir.choose(-3)
    choir.place(choir.sue, soprano, none)
    following = choir.following_advice()  // Sue sings Soprano, down 3.
    choir.choose(none)
    expect choir.director.send(following) fails e and e.code == "changed_elsewhere"
    expect choir.cast()[0] == "Soprano: "
  })
}
