// Each control sounds the notes that it stands for, at the shift on the screen.
import calls { Edit }
import test_tabs { BrowserTab, becomes_true, css }
import server/scenarios
import ../share/arrangement { Arrangement }
import ../share/examples { notes }
import ../share/keys { SongKey }
import ../site/src/tones { Speaker }
import ./group { Group, new_arranger, shenandoah }
import ./main { play }
import ./people { invited }
import ./songs

with scenarios, test_tabs, Speaker = Ear {}

shared type Ear { heard: List<F64> = [] }

Ear is Speaker {
  fn play(edit self, frequencies: List<F64>) { @heard += frequencies }
}

// Returns the frequencies that sound during these steps.
fn listen(steps: fn()) -> List<F64> {
  earlier = Speaker.heard.size
  steps()
  copy Speaker.heard[earlier..]
}

fn hertz_heard(steps: fn()) -> List<Text> { listen(steps).map(it => it.to_fixed(2)) }

const hear_soprano = "Hear the lowest and highest notes of Soprano"

test "the pitch and a part's notes are in the key that's shown" {
  play(() => {
    choir = Group()
    tab = choir.sue.client.open_tab(choir.song_address())
    expect hertz_heard(() => tab.click("Give the pitch")) == ["261.63"]        // C4
    expect hertz_heard(() => tab.click(hear_soprano)) == ["261.63", "698.46"]  // and F5

    tab.click("down 3 semitones: suits everyone")
    expect hertz_heard(() => tab.click("Give the pitch")) == ["493.88"]        // B4
    expect hertz_heard(() => tab.click(hear_soprano)) == ["246.94", "659.26"]  // B3 and E5
  })
}

test "a song sounds in its chosen key, until another shift is tried" {
  play(() => {
    choir = Group()
    choir.choose(-3)
    tab = choir.sue.client.open_tab(choir.song_address())
    expect notes_heard(() => tab.click("Give the pitch")) == ["B4"]
    expect notes_heard(() => tab.click(hear_soprano)) == ["B3", "E5"]

    tab.click("down 2 semitones: suits everyone")
    expect notes_heard(() => tab.click("Give the pitch")) == ["C4"]
    expect notes_heard(() => tab.click(hear_soprano)) == ["C4", "F5"]
  })
}

test "a piano key sounds its own note, by mouse or by keyboard" {
  play(() => {
    tab = invited("ann").0.open_tab("/voice")
    expect hertz_heard(() => tab.click("Play A4")) == ["440.00"]
    expect hertz_heard(() => tab.press("right")).is_empty()
    expect hertz_heard(() => tab.press("space")) == ["466.16"]  // B♭4
  })
}

// ## Every control, against the words on the screen

// From C4 to B4, as a tuning chart gives them.
const tuning: [(Str, Str)] = [
  ("C", "261.63"), ("C♯", "277.18"), ("D", "293.66"), ("E♭", "311.13"), ("E", "329.63"),
  ("F", "349.23"), ("F♯", "369.99"), ("G", "392.00"), ("A♭", "415.30"), ("A", "440.00"),
  ("B♭", "466.16"), ("B", "493.88"),
]

// Names a frequency with none of the page's code, or gives its figure if it's out of tune.
fn note_at(frequency: F64) -> Text {
  var hertz = frequency, octave = 4
  while 0.0 < hertz < 255.0 { (hertz, octave) = (hertz * 2.0, octave - 1) }
  while hertz >= 510.0 { (hertz, octave) = (hertz / 2.0, octave + 1) }
  (letter, _) =
    tuning.first_where(it => it.1 == hertz.to_fixed(2)) else return frequency.to_fixed(2)
  "{letter}{octave}"
}

fn notes_heard(steps: fn()) -> List<Text> { listen(steps).map(note_at) }

fn check_chart(tab: BrowserTab) {
  // Such as "Parts in D♭ major, down 1 semitone". A key may be spelled otherwise than its note.
  letter = copy tab.texts(css(".chart-title h3"))[0].words().list()[2]
  home = letter.replace("D♭", "C♯").replace("G♭", "F♯").replace("G♯", "A♭")
  expect notes_heard(() => tab.click("Give the pitch")) == ["{home}4"]

  labels = tab.texts(css(".part-label"))  // such as "Alto A3–B4"
  expect labels.size == 3
  for label in labels {
    name = label.cut(' ').0
    heard = notes_heard(() => tab.click("Hear the lowest and highest notes of {name}"))
    expect "{name} {heard.join("–")}" == label
  }
}

test "a song sounds as its chart reads, in any written key and at any shift" (
  written_key: SongKey,
  shift: FarShift,
) {
  set_time_limit(5m)
  play(() => {
    ari = new_arranger()
    id = ari.send(Server.songs.add(Arrangement { ..shenandoah(), written_key }))
    tab = ari.open_tab("/songs/{id}?shift={shift}")
    check_chart(tab)
  })
}

// Far enough to carry a part off either end of the notes that can be saved.
type FarShift = Int where -24 <= it <= 24

test "the sounds follow each shift that's picked, and other people's changes" {
  set_time_limit(5m)
  play(() => {
    choir = Group()
    tab = choir.sue.client.open_tab(choir.song_address())
    choir.sue.set_range("G3-E5")
    expect becomes_true(15s, () => tab.is_visible("Parts in B major, down 3 semitones"))
    check_chart(tab)

    var corrected = Arrangement { ..shenandoah(), written_key: :e_minor }
    corrected.parts[1].range = notes("B3-A4")
    corrected.parts.reverse()
    _ = choir.arranger.send(Server.songs.correct(choir.song_id, Edit.of(shenandoah(), corrected)))
    expect becomes_true(15s, () => tab.is_visible("Parts in C♯ minor, down 3 semitones"))
    check_chart(tab)

    for i in 1..=13 {
      tab.click(css(".shift:nth-child({i})"))
      check_chart(tab)
    }
  })
}

test "every key of every piano sounds the note that it's named for" {
  set_time_limit(5m)
  play(() => {
    choir = Group()
    choir.sue.set_range("C1-C7")  // so that each piano has all 73 keys
    (address, piano) = each(
      (choir.song_address(), ".chart"),
      (Text("/singers"), ".chart"),
      (Text("/voice"), ".chart"),
      (Text("/voice"), ".big-piano"),
    )
    tab = choir.sue.client.open_tab(address)
    expect tab.count(css("{piano} .piano-key")) == 73
    for i in 1..=73 {
      piano_key = css("{piano} .piano-key:nth-child({i})")
      heard = notes_heard(() => tab.press_in(piano_key, "enter"))
      expect heard.map(note => "Play {note}") == [tab.name_of(piano_key)]
    }
  })
}
