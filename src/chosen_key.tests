// What the screens say of a chosen key, against answers that were worked out by hand from
// `Group.new`. choosing.tests has what the server accepts.
import calls { Edit }
import test_tabs { BrowserTab, css }
import server/scenarios { kill, start }
import ../share/arrangement { Arrangement }
import ../share/examples { notes }
import ./group { Group, alto, bass, new_singer, shenandoah, soprano }
import ./main { play }
import ./songs

with scenarios, test_tabs

fn line(tab: BrowserTab, selector: Str) -> Text { tab.texts(css(selector)).join(" | ") }
fn star(tab: BrowserTab) -> Text { line(tab, ".shift.suggested strong") }

// What Sue is told on the song's screen, in the song book and under My parts. `place` is the song's
// among her titles.
fn told(choir: Group, place: Int = 1) -> List<Text> {
  tab = choir.sue.client.open_tab(choir.song_address())
  own_screen = line(tab, ".verdict :is(.badge, h2), .chart-title h3")
  tab.visit("/")
  in_book = line(tab, "tbody tr:nth-child({place}) > :is(:nth-child(2), :nth-child(3)) .entry > *")
  tab.visit("/voice")
  my_part = line(tab, ".chart-group:nth-child({place + 1}) .my-part > :not(a)")
  tab.close()
  [own_screen, in_book, my_part]
}

const chosen_b: List<Text> = [
  "Ready | Chosen key | Sing it in B major, down 3 semitones | Parts in B major, down 3 semitones",
  "Ready | B major | down 3 semitones | Chosen key",
  "Soprano B3–E5 | Ready · in B major, down 3 semitones | Chosen key",
]

const suggested_c: List<Text> = [
  "Ready | Sing it in C major, down 2 semitones | Parts in C major, down 2 semitones",
  "Ready | C major | down 2 semitones",
  "Soprano C4–F5 | Ready · in C major, down 2 semitones",
]

const chosen_c: List<Text> = [
  "Ready | Chosen key | Sing it in C major, down 2 semitones | Parts in C major, down 2 semitones",
  "Ready | C major | down 2 semitones | Chosen key",
  "Soprano C4–F5 | Ready · in C major, down 2 semitones | Chosen key",
]

fn correct(choir: Group, change: fn(edit Arrangement)) {
  saved = choir.song().arrangement
  var corrected = copy saved
  change(edit corrected)
  _ = choir.arranger.send(Server.songs.correct(choir.song_id, Edit.of(saved, corrected)))
}

test "every screen gives the chosen key for that song alone, even after a restart" {
  set_time_limit(120s)
  play(() => {
    choir = Group()
    water_night = choir.with_copy("Water Night")
    choir.choose(-3)
    for _ in 0..2 {
      expect told(choir) == chosen_b and told(water_night, place: 2) == suggested_c
      expect star(choir.sue.client.open_tab(choir.song_address())) == "−2"
      kill()
      start([])
    }
  })
}

test "a chosen key stays when a smaller shift becomes possible, or a singer who fits is added" {
  set_time_limit(120s)
  play(() => {
    choir = Group()
    water_night = choir.with_copy("Water Night")
    choir.choose(-2)
    choir.sue.set_range("G3-A5")
    expect told(choir) == chosen_c
    expect star(choir.sue.client.open_tab(choir.song_address())) == "0"
    expect told(water_night, place: 2)[1] == "Ready | D major | as written"

    choir.place(new_singer("tia", "A3-A5"), none, soprano)
    expect told(choir) == chosen_c
    choir.choose(2)
    expect told(choir)[1] == "Ready | E major | up 2 semitones | Chosen key"
  })
}

test "the name of a chosen key follows the written key" {
  set_time_limit(120s)
  play(() => {
    choir = Group()
    choir.choose(-3)
    correct(choir, it => {
      (it.title, it.written_key) = ("Oh Shenandoah", :e_flat_major)
    })

    expect told(choir) == chosen_b.map(it => it.replace("B major", "C major"))

    correct(choir, it => { it.written_key = none })
    expect told(choir) == [
      "Ready | Chosen key | Sing it down 3 semitones | Parts down 3 semitones",
      "Ready | down 3 semitones | Chosen key",
      "Soprano B3–E5 | Ready · down 3 semitones | Chosen key",
    ]
  })
}

test "a chosen key is set aside while it would put someone out of range, and then comes back" {
  set_time_limit(120s)
  play(() => {
    (choir, tom, cause) = (Group(), new_singer("tom", "F2-E4"), each(0..3))
    choir.choose(-3)
    match cause {
      0 => choir.bob.set_range("F2-E4")
      1 => correct(choir, it => { it.parts[2].range = notes("F♯2-B3") })
      else => choir.place(tom, none, bass)
    }

    expect told(choir) == chosen_c.map(it => it.replace("Chosen key", "Chosen key doesn't fit"))
    expect choir.sue.client.open_tab(choir.song_address()).is_visible(
      "A director chose to sing it in B major, down 3 semitones, but that would put "
        + "{["bob", "bob", "tom"][cause]} out of range. It's set aside until it suits everyone."
    )

    for singer in [copy choir.bob, tom] { singer.set_range("D2-E4") }
    expect told(choir) == chosen_b
  })
}

test "a song that has lost every key is drawn at its nearest miss, whatever was chosen" {
  set_time_limit(120s)
  play(() => {
    choir = Group()
    choir.choose(-3)
    choir.bob.set_range("G2-E4")
    expect told(choir) == [
      "No key fits | Chosen key doesn't fit | No key suits everyone | Parts in D♭ major, down 1 semitone",
      "No key fits | Soprano, Bass | — | Chosen key doesn't fit",
      "Soprano C♯4–F♯5 1 too high | No key fits · shown at the nearest miss, in D♭ major, down 1 semitone | Chosen key doesn't fit",
    ]
  })
}

test "a song that lacks singers or ranges isn't ready, and has its chosen key so far" {
  set_time_limit(120s)
  play(() => {
    (choir, pia) = (Group(), new_singer("pia", "?"))
    choir.choose(-3)
    choir.place(pia, none, alto)
    expect told(choir) == [
      "Needs ranges | Chosen key | Not ready yet | Parts in B major, down 3 semitones",
      "Needs ranges | pia | B major | down 3 semitones, so far | Chosen key",
      "Soprano B3–E5 | Needs ranges · in B major, down 3 semitones, so far | Chosen key",
    ]

    // Now none of its singers has a range.
    for (singer, part) in [
      (copy choir.sue, soprano),
      (copy choir.ali, alto),
      (copy choir.bob, bass),
    ] {
      choir.place(singer, part, none)
    }

    expect told(choir)[1]
      == "Needs singers | Soprano, Bass | B major | down 3 semitones, so far | Chosen key"
    tab = pia.client.open_tab(choir.song_address())
    expect tab.is_visible("So far, it's to be sung in B major, down 3 semitones.")
    tab.visit("/voice")
    expect tab.is_visible("Needs singers · in B major, down 3 semitones, so far")
  })
}
