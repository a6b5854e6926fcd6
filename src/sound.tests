// Each control sounds the notes that it stands for, at the shift on the screen.
import test_tabs { BrowserTab, css }
import server/scenarios
import ../site/src/tones { Speaker }
import ./account { joined }
import ./group { Group }
import ./main { play }

with scenarios, test_tabs, Speaker = Ear {}

shared type Ear { heard: List<F64> = [] }

Ear is Speaker {
  fn play(edit self, frequencies: List<F64>) { @heard += frequencies }
}

// Returns the frequencies that sound during these steps.
fn listen(steps: fn()) -> List<F64> {
  earlier = Speaker.heard.size
  steps()
  copy Speaker.heard[earlier..]
}

fn hertz_heard(steps: fn()) -> List<Text> { listen(steps).map(it => it.to_fixed(2)) }

const hear_soprano = "Hear the lowest and highest notes of Soprano"

test "the pitch and a part's notes are in the key that's shown" {
  play(() => {
    choir = Group()
    tab = choir.sue.client.open_tab(choir.song_address())
    expect hertz_heard(() => tab.click("Give the pitch")) == ["261.63"]        // C4
    expect hertz_heard(() => tab.click(hear_soprano)) == ["261.63", "698.46"]  // and F5

    tab.click("down 3 semitones: suits everyone")
    expect hertz_heard(() => tab.click("Give the pitch")) == ["493.88"]        // B4
    expect hertz_heard(() => tab.click(hear_soprano)) == ["246.94", "659.26"]  // B3 and E5
  })
}

test "a piano key sounds its own note, by mouse or by keyboard" {
  play(() => {
    tab = joined("ann").open_tab("/voice")
    expect hertz_heard(() => tab.click("Play A4")) == ["440.00"]
    expect hertz_heard(() => tab.press("right")).is_empty()
    expect hertz_heard(() => tab.press("space")) == ["466.16"]  // B♭4
  })
}
