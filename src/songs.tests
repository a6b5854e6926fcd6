import test_tabs { css }
import server/scenarios { anonymous, becomes_true, wait }
import ./account { signed_in }
import ./group { new_arranger, shenandoah }
import ./main { play }
import ./people { invited }
import ./song_form { add_part, fill_part }

with scenarios

fn retitled() -> Edit<Arrangement> {
  Edit.of(shenandoah(), Arrangement { ..shenandoah(), title: "Oh Shenandoah" })
}

test "a singer or a visitor can't add, correct or delete a song" {
  play(() => {
    (ann, id) = (invited("ann").0, new_arranger().send(Server.songs.add(shenandoah())))
    refusal = "Only arrangers and directors can change the song book."
    expect ann.send(Server.songs.add(shenandoah())) fails e and e.message == refusal
    expect ann.send(Server.songs.correct(id, retitled())) fails e and e.message == refusal
    expect ann.send(Server.songs.delete(id, Seen.of(shenandoah()))) fails e and e.message == refusal
    expect anonymous().send(Server.songs.add(shenandoah())) fails e and e.kind is :signed_out
  })
}

test "any arranger corrects a song, but only its own or a director deletes it" {
  play(() => {
    (ari, ash) = (new_arranger("ari"), new_arranger("ash"))
    id = ari.send(Server.songs.add(shenandoah()))
    deleting = Server.songs.delete(id, Seen.of(ash.send(Server.songs.correct(id, retitled()))))
    expect ash.send(deleting) fails e and e.kind is :forbidden
    signed_in(each("ari", "director")).send(deleting)
    expect ari.send(Server.songs.to_correct(id)) fails e and e.kind is :not_found
  })
}

test "an arranger may replace all of another's song" {
  play(() => {
    (ari, ash) = (new_arranger("ari"), new_arranger("ash"))
    id = ari.send(Server.songs.add(shenandoah()))
    lead = Part { id: 9, name: "Lead", range: shenandoah().parts[0].range }
    solo = Arrangement { title: "Solo", parts: [lead] }
    _ = ash.send(Server.songs.correct(id, Edit.of(shenandoah(), solo)))
    expect ari.send(Server.songs.to_correct(id)) == solo
  })
}

test "a song isn't corrected or deleted from a screen that's out of date" {
  play(() => {
    ari = new_arranger()
    id = ari.send(Server.songs.add(shenandoah()))
    _ = ari.send(Server.songs.correct(id, retitled()))
    late = Edit.of(shenandoah(), Arrangement { ..shenandoah(), title: "Wide Missouri" })
    expect ari.send(Server.songs.correct(id, late)) fails e and e.code == "changed_elsewhere"
    expect ari.send(Server.songs.delete(id, Seen.of(shenandoah()))) fails e
      and e.code == "changed_elsewhere"
  })
}

test "a caller who skips the page can't save parts that make no sense" {
  play(() => {
    ari = new_arranger()
    lead = `{"id":1,"name":"Lead","range":{"low":60,"high":72}}`
    for (parts, answer) in [
      ("", "A song needs from 1 to 24 parts."),
      ("{lead},{lead.replace("Lead", "Bass")}", "Each part needs an id of its own."),
      (lead.replace("60", "73"), "The lowest note can't be above the highest."),
      (lead.replace("72", "97"), "Choose a note from C1 to C7."),
    ] {
      body = `{"written":{"title":"Song","parts":[PARTS]}}`.replace("PARTS", parts)
      expect ari.post("/_calls/songs/add", body).contains(answer)
    }
  })
}

test "a correction can't give two parts the same name" {
  play(() => {
    ari = new_arranger()
    id = ari.send(Server.songs.add(shenandoah()))
    var muddled = shenandoah()
    muddled.parts[2].name = "ALTO"
    expect ari.send(Server.songs.correct(id, Edit.of(shenandoah(), muddled))) fails e
      and e.field == "parts[2].name"
  })
}

// ## Through the page

test "an arrangement was changed \"just now\" for a minute, and again when it's corrected"
    with test_tabs {
  play(() => {
    ari = new_arranger()
    id = ari.send(Server.songs.add(shenandoah()))
    tab = ari.open_tab("/songs/{id}")
    var said = Set<Text>()
    for _ in 0..150 {
      said.extend(tab.texts(css("main > small")))
      wait(1s)
    }

    expect said.keys().map(it => it.replace("ari last changed this arrangement ", ""))
      == ["just now.", "1 minute ago.", "2 minutes ago."]
    _ = ari.send(Server.songs.correct(id, retitled()))
    expect becomes_true(15s, () => tab.is_visible("ari last changed this arrangement just now."))
  })
}

test "an arranger writes up a song, corrects it and deletes it" with test_tabs {
  play(() => {
    tab = new_arranger().open_tab("/songs/new")
    tab.type("Title", "Lida Rose")
    tab.type("Written key", "B♭ major")
    tab.click("Barbershop")
    tab.click("Remove part 3")
    fill_part(tab, 1, "D4", "C5")
    fill_part(tab, 2, "F3", "F4")
    fill_part(tab, 3, "F2", "B♭3 / A♯3")
    tab.click("Add to the book")
    expect tab.is_visible("Written in B♭ major")
    expect tab.texts(css(".part-label")) == ["Tenor D4–C5", "Lead F3–F4", "Bass F2–B♭3"]

    tab.click("Edit song")
    fill_part(tab, 2, "F3", "G4")
    tab.press_in("Move Lead", "space")
    tab.press("up")
    tab.press("space")
    tab.click("Save changes")
    expect tab.texts(css(".part-label")) == ["Lead F3–G4", "Tenor D4–C5", "Bass F2–B♭3"]

    address = tab.address()
    tab.click("Delete song")
    tab.click("Delete")
    expect tab.address() == "/"
    tab.visit(address)
    expect tab.is_visible("That song isn't in the book any more.")
  })
}

test "a new song can start from a usual set of parts" with test_tabs {
  play(() => {
    (voicing, names) = each(
      ("SATB", "Soprano, Alto, Tenor, Bass"),
      ("SSAA", "Soprano 1, Soprano 2, Alto 1, Alto 2"),
      ("TTBB", "Tenor 1, Tenor 2, Baritone, Bass"),
    )
    tab = new_arranger().open_tab("/songs/new")
    tab.click(voicing)
    added = List.filled_by(tab.count(css(".part-row")), i => tab.value("Name of part {i + 1}"))
    expect added.join(", ") == names
  })
}

test "a song's remarks keep their lines, and have no heading if there are none" with test_tabs {
  play(() => {
    ari = new_arranger()
    tab = ari.open_tab("/songs/{ari.send(Server.songs.add(shenandoah()))}")
    expect not tab.is_visible("Remarks")

    // A test reads a line break as a space, so this counts the lines by their height.
    var heights = List<F64>()
    for gap in [" ", "\n"] {
      written = Arrangement { ..shenandoah(), remarks: "Slowly.{gap}Breathe after bar 8." }
      tab.visit("/songs/{ari.send(Server.songs.add(written))}")
      expect tab.texts(css("section > *")) == ["Remarks", "Slowly. Breathe after bar 8."]
      heights.push(tab.bounding_box(css(".remarks")).height)
    }

    expect (heights[1] / heights[0]).round() == 2.0
  })
}

test "each mistake in a song is explained, and what was typed stays" with test_tabs {
  play(() => {
    tab = new_arranger().open_tab("/songs/new")
    tab.type("Title", "Duet")
    tab.click("Add to the book")
    expect tab.has_text(css("form"), "A song needs from 1 to 24 parts.")
    add_part(tab, 1, "Lead", "C5", "C4")
    add_part(tab, 2, "lead ", "C5", "C4")
    tab.click("Add to the book")
    expect tab.has_text(css("form"), "The lowest note can't be above the highest.")
    for number in 1..=2 { fill_part(tab, number, "C4", "C5") }
    tab.click("Add to the book")
    expect tab.texts(css(".field-error")) == ["Another part already has this name."]
    expect tab.value("Title") == "Duet"
  })
}

test "two arrangers correct different parts at once, and neither's work is lost" with test_tabs {
  play(() => {
    (ari, ash) = (new_arranger("ari"), new_arranger("ash"))
    editor = "/songs/{ari.send(Server.songs.add(shenandoah()))}/edit"
    (first, second) = (ari.open_tab(editor), ash.open_tab(editor))
    fill_part(first, 1, "D4", "A5")
    fill_part(second, 3, "F2", "B3")
    first.click("Save changes")
    second.click("Save changes")
    expect second.address() == editor  // The first press stops to show Ari's change.
    second.click("Save changes")
    expect second.texts(css(".part-label")) == ["Soprano D4–A5", "Alto A3–B4", "Bass F2–B3"]
  })
}

test "a singer isn't offered the editor" with test_tabs {
  play(() => {
    address = "/songs/{new_arranger().send(Server.songs.add(shenandoah()))}"
    tab = invited("ann").0.open_tab(address)
    expect not tab.is_visible("Edit song") and not tab.is_visible("Delete song")
    tab.visit("{address}/edit")
    expect tab.is_visible("Only arrangers and directors can change the song book.")
    tab.visit("/songs/new")
    expect tab.is_visible("Only arrangers and directors can add songs.")
  })
}
