// What the screens say about keys, against answers that were worked out by hand from `Group.new`.
import test_tabs { BrowserTab, css }
import server/scenarios { anonymous, becomes_true }
import ../share/arrangement { Arrangement }
import ../share/examples { notes }
import ../share/fit { Status }
import ./group { Group, alto, bass, new_singer, shenandoah, soprano }
import ./main { play }

with scenarios

fn verdict(tab: BrowserTab) -> List<Text> {
  tab.texts(css(".verdict .badge, .verdict h2, .verdict h3, .verdict p"))
}

test "a ready song gives its key, and marks each shift that suits everyone" with test_tabs {
  play(() => {
    choir = Group()
    tab = choir.sue.client.open_tab(choir.song_address())
    expect verdict(tab) == [
      "Ready",
      "Sing it in C major, down 2 semitones",
      "Any shift from −3 to −2 keeps everyone in range.",
    ]
    expect tab.texts(css(".shift.fits strong")) == ["−3", "−2"]
    expect tab.texts(css(".shift.suggested strong")) == ["−2"]
    expect tab.texts(css(".shift span")).join(" ") == "A♭ A B♭ B C D♭ D E♭ E F G♭ G A♭"
    expect tab.texts(css(".shift:not(.fits) small")).join(" ").replace(" out", "")
      == "2 2 1 1 1 1 1 1 2 2 3"
  })
}

test "a song with an empty part or an unknown range isn't called ready" with test_tabs {
  play(() => {
    choir = Group()
    choir.place(choir.sue, soprano, none)
    tab = choir.ali.client.open_tab(choir.song_address())
    so_far = "The singers so far could sing it in D major, as written."
    expect verdict(tab) == ["Needs singers", "Not ready yet", so_far, "Nobody is singing Soprano."]
    expect tab.is_visible("as written: suits everyone so far")

    choir.place(new_singer("una", "?"), none, soprano)
    tab.reload()
    expect verdict(tab)
      == ["Needs ranges", "Not ready yet", so_far, "We're waiting for a range from una."]
  })
}

test "when a singer's new range leaves no key, an open screen names the parts" with test_tabs {
  play(() => {
    choir = Group()
    choir.place(new_singer("tom", "D2-D4"), none, bass)
    tab = choir.ali.client.open_tab(choir.song_address())
    choir.bob.set_range("A2-E4")
    expect becomes_true(15s, () => tab.is_visible("No key suits everyone"))
    expect verdict(tab) == [
      "No key fits",
      "No key suits everyone",
      "Soprano pulls the key down",
      "It's written up to G5, and sue can't go above F5. It needs a shift of −2 or lower.",
      "Bass pulls the key up",
      "It's written down to G2, and bob can't go below A2. It needs a shift of +2 or higher.",
      "The nearest miss is to sing it in D major, as written, where nobody is out by more than 2 semitones.",
    ]
    expect tab.count(css(".shift.fits")) == 0
  })
}

test "a part that's too low for one part's keys and too high for another's is caught in between"
    with test_tabs {
  play(() => {
    choir = Group()
    choir.sue.set_range("G3-D5")
    choir.ali.set_range("G3-B4")
    choir.bob.set_range("A2-E4")
    tab = choir.ali.client.open_tab(choir.song_address())
    expect verdict(tab)[2..] == [
      "Soprano pulls the key down",
      "It's written up to G5, and sue can't go above D5. It needs a shift of −5 or lower.",
      "Alto is caught in between",
      "It's written down to A3, and ali can't go below G3. It needs a shift of −2 or higher.",
      "It's written up to B4, and ali can't go above B4. It needs a shift of 0 or lower.",
      "Bass pulls the key up",
      "It's written down to G2, and bob can't go below A2. It needs a shift of +2 or higher.",
      "The nearest miss is to sing it in D♭ major, down 1 semitone, where nobody is out by more than 4 semitones.",
    ]
    tab.visit("/")
    expect row(tab, 1) == "Shenandoah | Traditional | No key fits | Soprano, Alto, Bass | — | Alto"
  })
}

test "a part that's too wide for its singer pulls both ways" with test_tabs {
  play(() => {
    choir = Group()
    choir.ali.set_range("B♭3-A4")
    tab = choir.ali.client.open_tab(choir.song_address())
    expect tab.texts(css(".pulls h3, .pulls p")) == [
      "Alto pulls both ways",
      "It's written down to A3, and ali can't go below B♭3. It needs a shift of +1 or higher.",
      "It's written up to B4, and ali can't go above A4. It needs a shift of −2 or lower.",
    ]
  })
}

test "a singer whose part is too wide is marked at both ends, and only that part is blamed"
    with test_tabs {
  play(() => {
    choir = Group()
    choir.ali.set_range("B♭3-A4")
    tab = choir.ali.client.open_tab(choir.song_address())
    expect tab.texts(css(".chart-title :is(h3, .badge)"))
      == ["Parts in D major, as written", "Shown at the nearest miss"]
    expect tab.texts(css(".singer-label"))
      == ["sue G3–F5 2 too high", "ali B♭3–A4 1 too low, 2 too high", "bob E2–E4"]
    tab.visit("/voice")
    expect tab.texts(css(".my-part p")) == ["Alto A3–B4 1 too low, 2 too high"]
    tab.visit("/")
    expect row(tab, 1) == "Shenandoah | Traditional | No key fits | Alto | — | Alto"
  })
}

test "a song with no key is drawn at its nearest miss" with test_tabs {
  play(() => {
    choir = Group()
    choir.sue.set_range("F3-C5")
    tab = choir.ali.client.open_tab(choir.song_address())
    expect tab.is_visible("Parts in A major, down 5 semitones")
    expect tab.texts(css(".singer-label .badge")) == ["2 too high", "1 too low", "2 too low"]
  })
}

test "a song's screen and My parts agree on the nearest miss, and nothing speaks of a star"
    with test_tabs {
  play(() => {
    choir = Group()
    tab = choir.sue.client.open_tab(choir.song_address())
    expect tab.has_text(css("main"), "a star marks the suggestion")
    expect not tab.has_text(css("main"), "nearest miss")

    choir.bob.set_range("G2-E4")
    tab.reload()
    expect tab.texts(css(".chart-title :is(h3, .badge)"))
      == ["Parts in D♭ major, down 1 semitone", "Shown at the nearest miss"]
    expect tab.texts(css(".singer-label"))[0] == "sue G3–F5 1 too high"
    expect not tab.has_text(css("main"), "star")
    tab.click("as written: 1 out of range")
    expect not tab.is_visible("Shown at the nearest miss")

    tab.visit("/voice")
    expect tab.texts(css(".my-part > *"))[1..] == [
      "Soprano C♯4–F♯5 1 too high",
      "No key fits · shown at the nearest miss, in D♭ major, down 1 semitone",
    ]
  })
}

test "the strip reaches shifts of over half an octave" with test_tabs {
  play(() => {
    choir = Group()
    choir.sue.set_range("F3-B4")
    choir.ali.set_range("C3-D5")
    choir.bob.set_range("A1-E4")
    tab = choir.ali.client.open_tab(choir.song_address())
    expect tab.texts(css(".shift.fits strong")) == ["−9", "−8"]
  })
}

test "trying a shift moves the parts, and says who is out of range and by how much" with test_tabs {
  play(() => {
    choir = Group()
    tab = choir.sue.client.open_tab(choir.song_address())
    expect tab.texts(css(".part-label")) == ["Soprano C4–F5", "Alto G3–A4", "Bass F2–A3"]
    expect tab.count(css(".strain")) == 0

    tab.click("up 4 semitones: 2 out of range")
    expect tab.is_visible("Parts in G♭ major, up 4 semitones")
    expect tab.texts(css(".singer-label"))
      == ["sue G3–F5 6 too high", "ali F3–D5 1 too high", "bob E2–E4"]

    tab.click("down 5 semitones: 2 out of range")
    tab.reload()
    expect tab.texts(css(".singer-label"))
      == ["sue G3–F5", "ali F3–D5 1 too low", "bob E2–E4 2 too low"]
    expect tab.is_visible("Sing it in C major, down 2 semitones")
  })
}

// Only a black key is exactly as wide as its semitone, so the notes here are all black.
test "each bar is drawn under the keys of its notes" with test_tabs {
  play(() => {
    choir = Group()
    choir.sue.set_range("F♯4-E♭5")
    tab = choir.sue.client.open_tab("{choir.song_address()}?shift=1")
    bars = tab.bounding_boxes(css("[aria-label=Soprano] .singer-row .bar"))
    expect bars.size == 4
    for i, (low, high) in [("F♯4", "E♭5"), ("E♭4", "A♭5")] {
      expect (bars[i].x - tab.bounding_box("Play {low}").x).abs() < 1.0
      expect (right_edge(bars[i]) - right_edge(tab.bounding_box("Play {high}"))).abs() < 1.0
    }

    heading_bar = tab.bounding_boxes(css("[aria-label=Soprano] .bar"))[0]
    expect heading_bar.x == bars[1].x and heading_bar.width == bars[1].width

    // The strains fill just what the part has beyond the voice.
    [voice, part, below, above] = bars else panic("there are four")
    expect (below.x - part.x).abs() < 1.0 and (right_edge(below) - voice.x).abs() < 1.0
    expect (above.x - right_edge(voice)).abs() < 1.0
      and (right_edge(above) - right_edge(part)).abs() < 1.0
  })
}

test "the list of singers draws a voice under its keys too" with test_tabs {
  play(() => {
    tab = new_singer("sue", "F♯3-E♭5").client.open_tab("/singers")
    bar = tab.bounding_box(css(".bar"))
    expect (bar.x - tab.bounding_box("Play F♯3").x).abs() < 1.0
    expect (right_edge(bar) - right_edge(tab.bounding_box("Play E♭5"))).abs() < 1.0
  })
}

fn right_edge(box: test_tabs.BoundingBox) -> F64 { box.x + box.width }

// ## The table of contents

// Shenandoah under another title, with another Bass.
fn variation(title: Str, bass_notes: Str) -> Arrangement {
  var written = Arrangement { ..shenandoah(), title, credit: "" }
  written.parts[2].range = notes(bass_notes)
  written
}

fn row(tab: BrowserTab, number: Int) -> Text {
  tab.texts(css("tbody tr:nth-child({number}) .entry > *")).join(" | ")
}

test "the book gives each song's status and key, and the reader's own part" with test_tabs {
  play(() => {
    choir = Group()
    _ = choir.with_song(variation("Water Night", "G2-B3"))
    choir.with_song(variation("Lullabye", "G2-F4")).place(choir.bob, none, bass)
    deep = choir.with_song(variation("Deep River", "E2-B3"))
    deep.place(choir.sue, none, soprano)
    deep.place(choir.bob, none, bass)

    tab = choir.sue.client.open_tab("/")
    expect tab.texts(css(".stats dd")) == ["1", "0", "2", "1"]
    expect row(tab, 1) == "Deep River | No key fits | Soprano, Bass | — | Soprano"
    expect row(tab, 2)
      == "Lullabye | Needs singers | Soprano, Alto | D♭ major | down 1 semitone, so far | —"
    expect row(tab, 3) == "Shenandoah | Traditional | Ready | C major | down 2 semitones | Soprano"
    expect row(tab, 4) == "Water Night | Needs singers | Soprano, Alto, Bass | — | —"

    tab.type("Search songs", "tradition")
    expect becomes_true(2s, () => tab.texts(css(".row-link")) == ["Shenandoah"])
    tab.visit("/?filter=status:no_key")
    expect tab.texts(css(".row-link")) == ["Deep River"]
  })
}

test "on a phone, the counts and controls leave most of the first screen to the songs"
    with test_tabs {
  play(() => {
    tab = Group().director.open_tab("/")
    tab.resize(360, 640)
    expect tab.bounding_box(css("tbody")).y - tab.bounding_box(css(".stats")).y < 640.0 / 4.0
    expect tab.texts(css(".stats dd")) == ["1", "0", "0", "0"] and tab.is_visible("Search songs")
    expect not tab.overflows_horizontally(css("html"))
  })
}

test "the book says whose range a song is waiting for" with test_tabs {
  play(() => {
    choir = Group()
    choir.place(new_singer("una", "?"), none, alto)
    expect row(choir.bob.client.open_tab("/"), 1)
      == "Shenandoah | Traditional | Needs ranges | una | C major | down 2 semitones, so far | Bass"
  })
}

test "each screen says \"so far\" of a key just when singers or ranges are missing" with test_tabs {
  set_time_limit(120s)
  play(() => {
    (choir, status) = (Group(), Status.all[each(0..Status.all.size)])
    match status {
      :ready => {}
      :needs_ranges => choir.place(new_singer("una", "?"), none, alto)
      :needs_singers => choir.place(choir.ali, alto, none)
      :no_key => choir.bob.set_range("A2-E4")
    }

    expect choir.song().status == status
    tab = choir.sue.client.open_tab("/")
    song = choir.song_address()
    for (address, place) in [("/", "tbody"), (song[..], ".verdict"), ("/voice", ".my-part")] {
      tab.visit(address)
      expect tab.has_text(css(place), "C major") == (status is not :no_key)
      expect tab.has_text(css(place), "so far") == (status is :needs_ranges | :needs_singers)
    }
  })
}

test "until one of its singers has a range, only My parts gives a song a key" with test_tabs {
  play(() => {
    (choir, pia) = (Group.uncast(), new_singer("pia", "?"))
    choir.place(pia, none, alto)
    tab = pia.client.open_tab(choir.song_address())
    expect verdict(tab) == [
      "Needs singers",
      "Not ready yet",
      "Nobody is singing Soprano or Bass.",
      "We're waiting for a range from pia.",
    ]
    expect not tab.is_visible("Try a shift")
    tab.visit("/")
    expect row(tab, 1) == "Shenandoah | Traditional | Needs singers | Soprano, Bass | — | Alto"
    tab.visit("/voice")
    expect tab.is_visible("Needs singers · in D major, as written, so far")
  })
}

test "a newcomer finds an empty book, and is asked for her range" with test_tabs {
  play(() => {
    tab = new_singer("una", "?").client.open_tab("/")
    expect tab.has_text(css(".empty"), "There are no songs yet.")
      and not tab.is_visible("Add a song")
    tab.click("Set your range")
    expect tab.address() == "/voice"
  })
}

test "a visitor sees nothing of the group" {
  play(() => {
    id = Group().song_id
    expect anonymous().send(Server.book.contents()) fails e and e.kind is :signed_out
    expect anonymous().send(Server.book.song(id)) fails e and e.kind is :signed_out
    expect anonymous().send(Server.roster.everyone()) fails e and e.kind is :signed_out
  })
}
