import test_tabs { BrowserTab, css }
import server/scenarios { TestClient }
import ./group { Group, soprano }
import ./main { play }
import ./people { invited }

with scenarios

test "a singer saves her range, and nobody else's changes" with test_tabs {
  play(() => {
    ((ann, _), (bo, _)) = (invited("ann"), invited("bo"))
    tab = ann.open_tab("/voice")
    tab.type("Lowest note", "G3")
    tab.type("Highest note", "D5")
    tab.click("Save my range")
    expect ann.send(Server.voices.mine()) == Range { low: 55, high: 74 }
    expect bo.send(Server.voices.mine()) is none
  })
}

test "a range that's upside down or missing is refused, with the reason" with test_tabs {
  play(() => {
    (ann, _) = invited("ann")
    tab = ann.open_tab("/voice")
    tab.type("Lowest note", "D5")
    tab.type("Highest note", "G3")
    tab.click("Save my range")
    expect tab.has_text(css("form"), "The lowest note can't be above the highest.")
    expect ann.send(Server.voices.mine()) is none
    expect ann.send(Server.voices.save(Edit.of(none, none))) fails e
      and e.message == "Choose your lowest and highest notes."
  })
}

test "a singer finds her range on the piano" with test_tabs {
  play(() => {
    (ann, _) = invited("ann")
    tab = ann.open_tab("/voice")
    tab.click("Play A♭3")
    tab.click("That's my lowest")
    tab.click("Play E5")
    tab.click("That's my highest")
    expect tab.count(css(".piano-key.marked")) == 21
    tab.click("Save my range")
    expect ann.send(Server.voices.mine()) == Range { low: 56, high: 76 }
  })
}

test "a singer sees her part in its suggested key, which follows her range" with test_tabs {
  play(() => {
    tab = Group().sue.client.open_tab("/voice")
    expect tab.texts(css(".my-part > *"))
      == ["Shenandoah", "Soprano C4–F5", "Ready · in C major, down 2 semitones"]
    tab.type("Highest note", "D5")
    tab.click("Save my range")
    expect tab.texts(css(".my-part > *")) == [
      "Shenandoah",
      "Soprano B♭3–E♭5 1 too high",
      "No key fits · shown at the nearest miss, in B♭ major, down 4 semitones",
    ]
  })
}

test "on a phone, the words for a nearest miss don't widen the screen" with test_tabs {
  play(() => {
    choir = Group()
    choir.bob.set_range("G2-E4")
    tab = choir.sue.client.open_tab("/voice")
    tab.resize(360, 640)
    expect not tab.overflows_horizontally(css("html"))
  })
}

test "a range from an old screen doesn't undo one saved on another device" {
  play(() => {
    sue = Group().sue
    late = Edit.of(sue.client.send(Server.voices.mine()), Range { low: 50, high: 70 })
    sue.set_range("C4-C6")
    expect sue.client.send(Server.voices.save(late)) fails e and e.code == "changed_elsewhere"
  })
}

// Presses Tab until `target` has the focus, and returns false if it never does.
fn tab_to(tab: BrowserTab, target: Str) -> Bool {
  for _ in 0..60 {
    tab.press("tab")
    if tab.is_focused(target) { return true }
  }

  false
}

test "a singer finds her range on the piano with no mouse" with test_tabs {
  set_time_limit(120s)
  play(() => {
    (ann, _) = invited("ann")
    tab = ann.open_tab("/voice")
    expect tab_to(tab, "Play C4")
    for key in ["left", "left", "left", "enter"] { tab.press(key) }
    expect tab_to(tab, "That's my lowest")
    for key in ["enter", "shift+tab", "end", "left", "space"] { tab.press(key) }
    for label in ["That's my highest", "Save my range"] {
      expect tab_to(tab, label)
      tab.press("enter")
    }

    expect ann.send(Server.voices.mine()) == Range { low: 57, high: 83 }
  })
}

test "a singer is told that her key is only so far, while a part is empty" with test_tabs {
  play(() => {
    choir = Group()
    choir.place(choir.sue, soprano, none)
    expect choir.bob.client.open_tab("/voice").texts(css(".my-part small"))
      == ["Needs singers · in D major, as written, so far"]
  })
}
