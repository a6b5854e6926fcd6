// What the screens say of a chosen key, against answers that were worked out by hand from
// `Group.new`. choosing.tests has what the server does with one.
import test_tabs { BrowserTab, css }
import server/scenarios { becomes_true, kill, start, wait }
import ../share/arrangement { Part }
import ../share/examples { notes }
import ./group { Group, alto, bass, move_parts, new_singer, shenandoah, soprano }
import ./main { play }
import ./people { invited }

with scenarios, test_tabs

fn line(tab: BrowserTab, selector: Str) -> Text { tab.texts(css(selector)).join(" | ") }
fn star(tab: BrowserTab) -> Text { line(tab, ".shift.suggested strong") }

// What Sue is told on the song's screen, in the song book and under My parts. `place` is the song's
// among her titles.
fn told(choir: Group, place: Int = 1) -> List<Text> {
  tab = choir.sue.client.open_tab(choir.song_address())
  own_screen = line(tab, ".verdict :is(.badge, h2), .chart-title h3")
  tab.visit("/")
  in_book = line(tab, "tbody tr:nth-child({place}) > :is(:nth-child(2), :nth-child(3)) .entry > *")
  tab.visit("/voice")
  my_part = line(tab, ".chart-group:nth-child({place + 1}) .my-part > :not(a)")
  tab.close()
  [own_screen, in_book, my_part]
}

const chosen_b: List<Text> = [
  "Ready | Chosen key | Sing it in B major, down 3 semitones | Parts in B major, down 3 semitones",
  "Ready | B major | down 3 semitones | Chosen key",
  "Soprano B3–E5 | Ready · in B major, down 3 semitones | Chosen key",
]

const suggested_c: List<Text> = [
  "Ready | Sing it in C major, down 2 semitones | Parts in C major, down 2 semitones",
  "Ready | C major | down 2 semitones",
  "Soprano C4–F5 | Ready · in C major, down 2 semitones",
]

const chosen_c: List<Text> = [
  "Ready | Chosen key | Sing it in C major, down 2 semitones | Parts in C major, down 2 semitones",
  "Ready | C major | down 2 semitones | Chosen key",
  "Soprano C4–F5 | Ready · in C major, down 2 semitones | Chosen key",
]

test "every screen gives the chosen key for that song alone, even after a restart" {
  set_time_limit(120s)
  play(() => {
    choir = Group()
    water_night = choir.with_copy("Water Night")
    choir.choose(-3)
    for _ in 0..2 {
      expect told(choir) == chosen_b and told(water_night, place: 2) == suggested_c
      expect star(choir.sue.client.open_tab(choir.song_address())) == "−2"
      kill()
      start([])
    }
  })
}

test "a chosen key stays when a smaller shift becomes possible, or a singer who fits is added" {
  set_time_limit(120s)
  play(() => {
    choir = Group()
    water_night = choir.with_copy("Water Night")
    choir.choose(-2)
    choir.sue.set_range("G3-A5")
    expect told(choir) == chosen_c
    expect star(choir.sue.client.open_tab(choir.song_address())) == "0"
    expect told(water_night, place: 2)[1] == "Ready | D major | as written"

    choir.place(new_singer("tia", "A3-A5"), none, soprano)
    expect told(choir) == chosen_c
    choir.choose(2)
    expect told(choir)[1] == "Ready | E major | up 2 semitones | Chosen key"
  })
}

test "the name of a chosen key follows the written key" {
  set_time_limit(120s)
  play(() => {
    choir = Group()
    choir.choose(-3)
    choir.correct(it => {
      (it.title, it.written_key) = ("Oh Shenandoah", :e_flat_major)
    })

    expect told(choir) == chosen_b.map(it => it.replace("B major", "C major"))

    choir.correct(it => { it.written_key = none })
    expect told(choir) == [
      "Ready | Chosen key | Sing it down 3 semitones | Parts down 3 semitones",
      "Ready | down 3 semitones | Chosen key",
      "Soprano B3–E5 | Ready · down 3 semitones | Chosen key",
    ]
  })
}

test "a song in a minor key is suggested and chosen in minor keys" {
  set_time_limit(120s)
  play(() => {
    choir = Group()
    choir.correct(it => { it.written_key = :b_minor })
    expect told(choir) == suggested_c.map(it => it.replace("C major", "A minor"))
    expect line(choir.sue.client.open_tab(choir.song_address()), ".shift.fits span") == "G♯m | Am"
    choir.choose(-3)
    expect told(choir) == chosen_b.map(it => it.replace("B major", "G♯ minor"))
  })
}

test "a chosen key is set aside while it would put someone out of range, and then comes back" {
  set_time_limit(120s)
  play(() => {
    (choir, tom, cause) = (Group(), new_singer("tom", "F2-E4"), each(0..3))
    choir.choose(-3)
    match cause {
      0 => choir.bob.set_range("F2-E4")
      1 => choir.correct(it => { it.parts[2].range = notes("F♯2-B3") })
      else => choir.place(tom, none, bass)
    }

    expect told(choir) == chosen_c.map(it => it.replace("Chosen key", "Not the chosen key"))
    expect choir.sue.client.open_tab(choir.song_address()).is_visible(
      "A director chose to sing it in B major, down 3 semitones, but that would put "
        + "{["bob", "bob", "tom"][cause]} out of range. It's set aside until it suits everyone."
    )

    for singer in [copy choir.bob, tom] { singer.set_range("D2-E4") }
    expect told(choir) == chosen_b
  })
}

test "a song that has lost every key is drawn at its nearest miss, whatever was chosen" {
  set_time_limit(120s)
  play(() => {
    choir = Group()
    choir.choose(-3)
    choir.bob.set_range("G2-E4")
    expect told(choir) == [
      "No key fits | Chosen key doesn't fit | No key suits everyone | Parts in D♭ major, down 1 semitone",
      "No key fits | Soprano, Bass | — | Chosen key doesn't fit",
      "Soprano C♯4–F♯5 1 too high | No key fits · shown at the nearest miss, in D♭ major, down 1 semitone | Chosen key doesn't fit",
    ]
  })
}

test "a song that lacks singers or ranges isn't ready, and has its chosen key so far" {
  set_time_limit(120s)
  play(() => {
    (choir, pia) = (Group(), new_singer("pia", "?"))
    choir.choose(-3)
    choir.place(pia, none, alto)
    expect told(choir) == [
      "Needs ranges | Chosen key | Not ready yet | Parts in B major, down 3 semitones",
      "Needs ranges | pia | B major | down 3 semitones, so far | Chosen key",
      "Soprano B3–E5 | Needs ranges · in B major, down 3 semitones, so far | Chosen key",
    ]

    // Now none of its singers has a range.
    for (singer, part) in [
      (copy choir.sue, soprano),
      (copy choir.ali, alto),
      (copy choir.bob, bass),
    ] {
      choir.place(singer, part, none)
    }

    expect told(choir)[1]
      == "Needs singers | Soprano, Bass | B major | down 3 semitones, so far | Chosen key"
    tab = pia.client.open_tab(choir.song_address())
    expect tab.is_visible("So far, it's to be sung in B major, down 3 semitones.")
    tab.visit("/voice")
    expect tab.is_visible("Needs singers · in B major, down 3 semitones, so far")
  })
}

// ## The director's controls

const choose = "Sing it in this key"
const clear = "Use the suggestion"
const down_three = "down 3 semitones: suits everyone"
const down_two = "down 2 semitones: suits everyone"

fn offered(tab: BrowserTab) -> (Bool, Bool) { (tab.is_visible(choose), tab.is_visible(clear)) }

test "a director chooses a key and clears it, while a singer only tries another" {
  set_time_limit(120s)
  play(() => {
    choir = Group()
    tab = choir.director.open_tab(choir.song_address())
    expect offered(tab) == (true, false)
    tab.click(down_three)
    tab.click(choose)
    expect offered(tab) == (true, true) and star(tab) == "−2"

    hers = choir.sue.client.open_tab(choir.song_address())
    hers.click(down_two)
    expect hers.is_visible("Soprano C4–F5")
      and hers.is_visible("Sing it in B major, down 3 semitones")
    expect told(choir) == chosen_b

    tab.click(clear)
    expect offered(tab) == (true, false) and tab.is_visible("Parts in C major, down 2 semitones")
    expect told(choir) == suggested_c

    tab.click(choose)
    expect told(choir) == chosen_c
  })
}

test "a director is offered just the shifts that suit everyone, and only on a ready song" {
  set_time_limit(120s)
  play(() => {
    choir = Group()
    tab = choir.director.open_tab(choir.song_address())
    for shift in -6..=6 {
      tab.click(css(".shift:nth-child({shift + 7})"))
      expect offered(tab) == (shift == -3 or shift == -2, false)
    }

    if each(false, true) {
      choir.place(choir.bob, bass, none)
    } else {
      choir.place(new_singer("pia", "?"), none, alto)
    }

    tab.reload()
    tab.click("{down_two} so far")
    expect offered(tab) == (false, false)
  })
}

test "a singer and an arranger are offered neither control" {
  play(() => {
    choir = Group()
    choir.choose(-3)
    for client in [copy choir.sue.client, copy choir.arranger] {
      tab = client.open_tab(choir.song_address())
      expect tab.is_visible("Chosen key") and offered(tab) == (false, false)
    }
  })
}

test "a director can clear the key of a song that has lost all of its singers" {
  play(() => {
    choir = Group()
    choir.choose(-3)
    tab = choir.director.open_tab(choir.song_address())
    for place in ["sue off Soprano", "ali off Alto", "bob off Bass"] { tab.click("Take {place}") }
    expect offered(tab) == (false, true)
    tab.click(clear)
    expect offered(tab) == (false, false) and tab.is_visible("Parts in D major, as written")
  })
}

test "a director whose screen hasn't seen another's choice is refused, and told why" {
  play(() => {
    (choir, (dee, _)) = (Group(), invited("dee", :director))
    tab = dee.open_tab(choir.song_address())
    tab.set_network(:late_request(2s))
    tab.click(choose)
    choir.choose(-3)
    expect becomes_true(10s, () => tab.has_text(css("body"), "key has just been changed"))
    expect becomes_true(15s, () => tab.is_visible("Sing it in B major, down 3 semitones"))
    expect choir.song().shift == -3
  })
}

test "a press is stopped once if another director's choice has arrived under it" {
  play(() => {
    (choir, (dee, _)) = (Group(), invited("dee", :director))
    tab = dee.open_tab(choir.song_address())
    tab.click(down_two)
    choir.choose(-3)
    expect becomes_true(15s, () => tab.is_visible("Chosen key"))
    tab.click(choose)
    expect choir.song().shift == -3 and tab.has_text(css("body"), "changed this")
    tab.click(choose)
    expect choir.song().shift == -2
  })
}

test "a director whose reply is lost isn't told that someone else changed the key" {
  play(() => {
    choir = Group()
    tab = choir.director.open_tab(choir.song_address())
    tab.set_network(:lost_reply(1))
    tab.click(choose)
    wait(10s)
    expect tab.is_visible("Chosen key") and not tab.has_text(css("body"), "just been changed")
    tab.click(clear)
    expect choir.song().key_choice.shift is none
  })
}

test "a director chooses a key and clears it with no mouse" {
  play(() => {
    choir = Group()
    tab = choir.director.open_tab(choir.song_address())
    tab.press_in(down_three, "enter")
    tab.press_in("up 6 semitones: 3 out of range", "tab")
    tab.press("enter")
    expect choir.song().shift == -3 and tab.is_focused(choose)
    for key in ["tab", "enter"] { tab.press(key) }
    expect choir.song().key_choice.shift is none and tab.is_focused("Choice of key")
  })
}

// ## When the song is rewritten higher or lower

fn rewrite_in_c(choir: Group) {
  choir.correct(it => {
    move_parts(edit it, -2)
    it.written_key = :c_major
  })
}

const chosen_b_down_one: List<Text> =
  chosen_b.map(it => it.replace("down 3 semitones", "down 1 semitone"))

fn as_written(lines: [Text]) -> List<Text> {
  lines.map(it => it.replace("down 2 semitones", "as written"))
}

test "a song that's rewritten in its chosen key stays in that key, even after a restart" {
  set_time_limit(120s)
  play(() => {
    choir = Group()
    choir.bob.set_range(each("E2-E4", "C2-E4"))
    choir.choose(-2)
    rewrite_in_c(choir)
    for _ in 0..2 {
      expect told(choir) == as_written(chosen_c)
      expect choir.cast() == ["Soprano: sue", "Alto: ali", "Bass: bob"]
      kill()
      start([])
    }
  })
}

test "a song that's rewritten in another key keeps the chosen one, or still has none" {
  set_time_limit(120s)
  play(() => {
    (choir, is_chosen) = (Group(), each(true, false))
    if is_chosen { choir.choose(-3) }
    rewrite_in_c(choir)
    expect told(choir) == if is_chosen { chosen_b_down_one } else { as_written(suggested_c) }
  })
}

test "a rewrite goes by the parts that stay, and not by their names or the written key" {
  set_time_limit(120s)
  play(() => {
    (choir, has_tenor) = (Group(), each(false, true))
    choir.choose(-3)
    choir.correct(it => {
      move_parts(edit it, -2)
      if has_tenor {
        it.parts[1].name = "Mezzo"
        it.parts.insert(2, Part { id: 4, name: "Tenor", range: notes("C3-G4") })
      }
    })

    expect choir.song().key_choice.shift == -1 and told(choir)[2].starts_with("Soprano B3–E5")
    if has_tenor { return }
    choir.correct(it => { it.written_key = :c_major })
    expect told(choir) == chosen_b_down_one
  })
}

test "a chosen key that's set aside comes back with the same notes after a rewrite" {
  set_time_limit(120s)
  play(() => {
    choir = Group()
    choir.choose(-3)
    choir.bob.set_range("F2-E4")
    rewrite_in_c(choir)
    expect told(choir)[1] == "Ready | C major | as written | Not the chosen key"
    choir.bob.set_range("E2-E4")
    expect told(choir) == chosen_b_down_one
  })
}

test "a director whose screen hasn't seen a rewrite is refused, and told why" {
  set_time_limit(120s)
  play(() => {
    // With nothing chosen, her press would otherwise choose B♭ major, which Bob can now reach.
    (choir, is_chosen) = (Group(), each(true, false))
    choir.bob.set_range("C2-E4")
    if is_chosen { choir.choose(-3) }
    tab = choir.director.open_tab(choir.song_address())
    tab.set_network(:late_request(2s))
    tab.click(if is_chosen { clear } else { choose })
    rewrite_in_c(choir)
    expect becomes_true(10s, () => tab.has_text(css("body"), "key has just been changed"))
    expect choir.song().key_choice.shift == if is_chosen { some(-1) } else { none }
  })
}
