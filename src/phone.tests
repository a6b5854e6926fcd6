// Whatever people type has to wrap on a phone.
import test_tabs { BrowserTab, css, role }
import server/scenarios { wait }
import ../share/arrangement { Arrangement }
import ./account { renaming, signed_in }
import ./group { Group, alto, bass, new_singer, shenandoah }
import ./main { play }
import ./people
import ./roster

with scenarios, test_tabs

test "a song with long links and names doesn't scroll sideways, and shows its title and credit" {
  set_time_limit(5m)
  play(() => {
    (choir, link) = (Group(), "https://example.com/{"a1".repeat(35)}")
    choir.correct(it => {
      (it.title, it.credit) = (link, link)
      it.parts[0].name = "W".repeat(40)
    })

    _ = choir.sue.client.send(renaming(choir.sue.client, "W".repeat(100)))

    (tab, song) = (choir.sue.client.open_tab("/"), choir.song_address())
    tab.resize(each(390, 320), 640)
    for address in ["/", "/voice", "/singers", "/account", song] {
      tab.visit(address)
      expect not tab.overflows_horizontally(css("html"))
    }

    expect tab.texts(css("main > header :is(h1, p)")) == [link, "{link} · Written in D major"]
    expect not tab.overflows_horizontally(css("main > header, main > header :is(hgroup, h1, p)"))
  })
}

// ## Every screen, with all that can be typed at its longest

// One word, in the widest letter. `ending` tells it from the others.
fn wide(size: Int, ending: Str = "") -> Text { "W".repeat(size - ending.size) + ending }

fn wide_address(ending: Str) -> Text { "{wide(60, ending)}@{wide(60)}.example".lower_ascii() }

fn wide_song() -> Arrangement {
  var written = Arrangement {
    ..shenandoah(),
    title: wide(120),
    credit: wide(200),
    remarks: wide(2_000),
  }

  for edit part in written.parts { part.name = wide(40, "{part.id}") }
  written
}

// Sue directs and sings, and her song has a chosen key. Viv has no part, Rae is resting, and one
// director's invitation is waiting.
fn wide_group() -> Group {
  choir = Group()
  (viv, rae) = (new_singer("viv", "C4-A5"), new_singer("rae", "?"))
  choir.correct(it => { it = wide_song() })
  choir.choose(-3)
  choir.director.send(Server.roster.set_singing(rae.id, false))
  choir.director.send(Server.people.set_role(choir.sue.id, :director))
  choir.director.send(Server.people.invite(wide(100), wide_address("a"), :director))
  singers: List<group.Member> = [choir.sue, choir.ali, choir.bob, viv, rae]
  for i, client in singers.map(it => it.client) + [copy choir.director, copy choir.arranger] {
    _ = client.send(renaming(client, wide(100, "{i}")))
  }

  choir
}

// Nothing that holds typed text is wider than its place, so none of that spills out, is cut off or
// has to be scrolled to.
fn check_fit(tab: BrowserTab) {
  // A table always hangs into the margins, so it goes by its cells.
  holders = css("body *:not(.sr-only, .sr-only *, tr, :has(tr))", showing: "WWWW")
  expect not tab.overflows_horizontally(css("html"))
  expect not tab.overflows_horizontally(holders)
  expect tab.bounding_boxes(holders).all(box => box.x >= 0.0 and box.x + box.width <= 320.0)
}

fn on_phone(choir: Group, address: Str) -> BrowserTab {
  tab = choir.sue.client.open_tab(address)
  tab.resize(320, 640)
  tab
}

test "whatever was typed fits a phone on every screen, however its song stands" {
  set_time_limit(5m)
  play(() => {
    choir = wide_group()
    (tab, song) = (on_phone(choir, "/"), choir.song_address())
    match each(0..4) {
      0 => for address in ["/singers", "/people", "{song}/edit"] {
        tab.visit(address)
        check_fit(tab)
      }
      1 => choir.bob.set_range("F2-E4")  // The chosen key is set aside.
      2 => choir.bob.set_range("A2-E4")  // There's no key, and there's advice.
      else => {
        pia = new_singer("pia", "?")
        _ = pia.client.send(renaming(pia.client, wide(100, "p")))
        choir.place(pia, none, alto)
        choir.place(choir.bob, bass, none)
      }
    }

    for address in ["/", "/voice", song] {
      tab.visit(address)
      check_fit(tab)
    }
  })
}

test "whatever was typed fits a phone in every menu, question and proposal" {
  set_time_limit(5m)
  play(() => {
    choir = wide_group()
    choir.bob.set_range("A2-E4")
    song = choir.song_address()
    openings: List<(Text, List<Text>)> = [
      (song, ["Add a singer to {wide(40, "1")}"]),
      (song, ["Delete song"]),
      ("/singers", ["Take {wide(100, "1")} off this year's list"]),
      ("/people", ["Change director@example.com", "Disable account"]),
      ("/people", ["Change {wide_address("a")}", "Withdraw invitation"]),
      (song, ["Propose a cast"]),
    ]
    tab = on_phone(choir, "/")
    for (address, labels) in openings {
      tab.visit(address)
      for label in labels { tab.click(label) }
      check_fit(tab)
    }

    tab.type("Singers to leave out", "WWW")
    check_fit(tab)
    tab.click(role(:option, wide(100, "1")))
    check_fit(tab)
  })
}

test "whatever was typed fits a phone in every message that quotes it" {
  set_time_limit(5m)
  play(() => {
    choir = wide_group()
    tab = on_phone(choir, "/people")
    tab.type("Their name", "Ben")
    tab.type("Their email", wide_address("a"))
    tab.click("Invite")
    expect tab.has_text(css(".field-error"), "is already invited")
    check_fit(tab)

    // These only have it in a field.
    for address in ["/?search={wide(300)}", "/account"] {
      tab.visit(address)
      expect not tab.overflows_horizontally(css("html"))
    }

    // Her correction clashes with another, and is then left as a draft.
    tab.visit("{choir.song_address()}/edit")
    tab.type("Title", wide(120, "mine"))
    tab.type("Name of part 1", wide(40, "mine"))
    choir.correct(it => {
      it.title = wide(120, "theirs")
      it.parts[0].name = wide(40, "theirs")
    })

    tab.click("Save changes")
    wait(15s)
    expect tab.has_text(css("form"), wide(120, "theirs"))
    check_fit(tab)
    tab.click("Singers")
    check_fit(tab)
  })
}

test "a long name doesn't widen the top bar, which shows it on a phone that's turned sideways" {
  play(() => {
    director = signed_in("director")
    _ = director.send(renaming(director, wide(100)))
    tab = director.open_tab("/account")
    for width in [740, 780, 844, 932] {
      tab.resize(width, 390)
      expect not tab.overflows_horizontally(css("html"))
      expect not tab.bounding_box(css(".account-link")).overlaps(tab.bounding_box("People"))
    }
  })
}
