// Work that's begun in a form, and interrupted before it's saved.
import test_tabs { BrowserTab, css }
import server/scenarios
import ../share/examples { notes }
import ./group { Group, new_arranger }
import ./main { play }
import ./voices

with scenarios

type Interruption = reload | link_and_back | link_and_address

fn interrupt(tab: BrowserTab) {
  address = tab.address()
  match each(Interruption.reload, :link_and_back, :link_and_address) {
    :reload => tab.reload()
    :link_and_back => {
      tab.click("Singers")
      tab.back()
    }
    :link_and_address => {
      tab.click("Singers")
      tab.visit(address)
    }
  }
}

fn add_part(tab: BrowserTab, number: Int, name: Str, low: Str, high: Str) {
  tab.click("Add a part")
  tab.type("Name of part {number}", name)
  tab.type("Lowest note of part {number}", low)
  tab.type("Highest note of part {number}", high)
}

test "a new song keeps its parts through an interruption" with test_tabs {
  play(() => {
    tab = new_arranger().open_tab("/songs/new")
    tab.type("Title", "Duet")
    add_part(tab, 1, "Lead", "C4", "C5")
    add_part(tab, 2, "Bass", "F2", "A3")
    interrupt(tab)
    expect tab.value("Title") == "Duet"
    tab.click("Add to the book")
    expect tab.texts(css(".part-label")) == ["Lead C4–C5", "Bass F2–A3"]
  })
}

test "a correction keeps its added and removed parts through an interruption" with test_tabs {
  play(() => {
    choir = Group()
    tab = choir.arranger.open_tab("{choir.song_address()}/edit")
    tab.click("Remove part 2")
    add_part(tab, 3, "Tenor", "C3", "G4")
    interrupt(tab)
    tab.click("Save changes")
    expect choir.cast() == ["Soprano: sue", "Bass: bob", "Tenor: "]
    expect choir.song().sections[2].range == notes("C3-G4")
  })
}

test "a range that was found on the piano lasts through an interruption" with test_tabs {
  play(() => {
    ari = new_arranger()
    tab = ari.open_tab("/voice")
    for label in ["Play A3", "That's my lowest", "Play E5", "That's my highest"] {
      tab.click(label)
    }

    interrupt(tab)
    tab.click("Save my range")
    expect ari.send(Server.voices.mine()) == notes("A3-E5")
  })
}
