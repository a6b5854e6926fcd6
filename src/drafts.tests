// Work that's begun in a form, and interrupted before it's saved.
import calls { Seen }
import test_tabs { BrowserTab, css }
import server/scenarios { becomes_true }
import ../share/examples { notes }
import ./account { sign_in_by_form }
import ./group { Group, new_arranger, shenandoah }
import ./main { play }
import ./song_form { add_part }
import ./songs
import ./voices

with scenarios

type Interruption = reload | link_and_back | link_and_address

fn interrupt(tab: BrowserTab) {
  address = tab.address()
  match each(Interruption.reload, :link_and_back, :link_and_address) {
    :reload => tab.reload()
    :link_and_back => {
      tab.click("Singers")
      tab.back()
    }
    :link_and_address => {
      tab.click("Singers")
      tab.visit(address)
    }
  }
}

test "a new song keeps its parts through an interruption" with test_tabs {
  play(() => {
    tab = new_arranger().open_tab("/songs/new")
    tab.type("Title", "Duet")
    add_part(tab, 1, "Lead", "C4", "C5")
    add_part(tab, 2, "Bass", "F2", "A3")
    interrupt(tab)
    expect tab.value("Title") == "Duet"
    tab.click("Add to the book")
    expect tab.texts(css(".part-label")) == ["Lead C4–C5", "Bass F2–A3"]
  })
}

test "a correction keeps its added and removed parts through an interruption" with test_tabs {
  play(() => {
    choir = Group()
    tab = choir.arranger.open_tab("{choir.song_address()}/edit")
    tab.click("Remove part 2")
    add_part(tab, 3, "Tenor", "C3", "G4")
    interrupt(tab)
    tab.click("Save changes")
    expect choir.cast() == ["Soprano: sue", "Bass: bob", "Tenor: "]
    expect choir.song().sections[2].range == notes("C3-G4")
  })
}

test "a range that was found on the piano lasts through an interruption" with test_tabs {
  play(() => {
    ari = new_arranger()
    tab = ari.open_tab("/voice")
    for label in ["Play A3", "That's my lowest", "Play E5", "That's my highest"] {
      tab.click(label)
    }

    interrupt(tab)
    tab.click("Save my range")
    expect ari.send(Server.voices.mine()) == notes("A3-E5")
  })
}

test "a draft doesn't come back once it's saved or canceled" with test_tabs {
  play(() => {
    choir = Group()
    editor: Text = "{choir.song_address()}/edit"
    for (address, button, rows_before, rows_after) in [
      ("/songs/new", "Cancel", 0, 0),
      ("/songs/new", "Add to the book", 0, 0),
      (editor[..], "Cancel", 3, 3),
      (editor[..], "Save changes", 3, 4),
    ] {
      tab = choir.arranger.open_tab(address)
      tab.type("Title", "Solo")
      add_part(tab, rows_before + 1, "Lead", "C4", "C5")
      tab.click(button)
      tab.visit(address)
      expect tab.count(css(".part-row")) == rows_after
    }
  })
}

test "a draft can still be read if its song is deleted" with test_tabs {
  play(() => {
    choir = Group()
    tab = choir.arranger.open_tab("{choir.song_address()}/edit")
    tab.type("Remarks", "Breathe after the river.")
    choir.director.send(Server.songs.delete(choir.song_id, Seen.of(shenandoah())))
    expect becomes_true(15s, () => tab.is_visible("That song isn't in the book any more."))
    expect tab.screen().contains("Breathe after the river.")
  })
}

test "the next person to sign in on the device isn't given her unsaved range" with test_tabs {
  play(() => {
    (tab, _) = (new_arranger("ari").open_tab("/voice"), new_arranger("ash"))
    tab.type("Lowest note", "A3")
    tab.click("Sign out")
    sign_in_by_form(tab, "ash", "a-password")
    tab.click("My voice")
    expect tab.value("Lowest note") == ""
  })
}
