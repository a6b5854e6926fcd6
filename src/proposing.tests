// "Propose a cast" on a song's screen. share/proposal.tests has more on which cast is the best.
import random
import test_tabs { BrowserTab, css, role }
import server/scenarios { becomes_true, kill, start, wait }
import ../share/arrangement { Arrangement, Part }
import ../share/examples { notes }
import ../share/fit
import ../share/lineup { Lineup }
import ../share/proposal { Choices, Outcome }
import ./book
import ./group { Group, Member, alto, new_singer, shenandoah, soprano }
import ./main { play }
import ./people { id_of, invited }
import ./roster

with scenarios, test_tabs

// The arranger doesn't sing here, so that this year's list is just who each test names.
fn without_arranger(take choir: Group) -> Group {
  choir.director.send(Server.roster.set_singing(id_of(choir.director, "ari"), false))
  choir
}

fn open_proposal(choir: Group) -> BrowserTab {
  tab = choir.director.open_tab(choir.song_address())
  tab.click("Propose a cast")
  tab
}

fn leave_out(tab: BrowserTab, name: Str) {
  tab.type("Singers to leave out", name)
  tab.click(role(:option, name))
}

fn headline(tab: BrowserTab) -> Text { tab.texts(css(".headline")).join("") }
fn standings(tab: BrowserTab) -> Text { tab.texts(css(".standings :is(dt, dd)")).join(" | ") }
fn parts(tab: BrowserTab) -> Text { tab.texts(css(".parts :is(h3, li)")).join(" | ") }
fn absent(tab: BrowserTab) -> List<Text> { tab.texts(css(".absent li")) }

fn is_refused(tab: BrowserTab) -> Bool {
  tab.count(css("dialog"), showing: "Nobody was moved") == 1
}

const present_is_best = "The present cast is the best, so there's nothing to apply."

test "a proposal changes nothing until it's applied, and then every screen has it" {
  set_time_limit(120s)
  play(() => {
    (choir, tia) = (without_arranger(Group.uncast()), new_singer("tia", "C4-A5"))
    other = choir.with_song(Arrangement { ..shenandoah(), title: "Water Night" })
    other.place(choir.sue, none, soprano)
    tab = open_proposal(choir)
    expect headline(tab) == "This cast has 4 singers."
    expect standings(tab) == "Now | Needs singers | Proposed | Ready | in D major, as written"
    expect parts(tab) == "Soprano | tia new | Alto | ali new | sue new | Bass | bob new"
    expect not tab.is_visible("Wouldn't sing")
    tab.click("Close")
    expect choir.cast() == ["Soprano: ", "Alto: ", "Bass: "]

    tab.click("Propose a cast")
    tab.click("Apply this cast")
    expect tab.count(css("dialog")) == 0 and tab.is_visible("Sing it in D major, as written")
    kill()
    start([])
    expect choir.cast() == ["Soprano: tia", "Alto: ali sue", "Bass: bob"]
    expect other.cast() == ["Soprano: sue", "Alto: ", "Bass: "]
    hers = tia.client.open_tab("/")
    expect hers.texts(css("tbody tr:first-child .entry > *")).join(" | ")
      == "Shenandoah | Traditional | Ready | D major | as written | Soprano"
    hers.visit("/voice")
    expect hers.texts(css(".my-part > *"))
      == ["Shenandoah", "Soprano D4–G5", "Ready · in D major, as written"]

    tab.reload()
    tab.click("Propose a cast")
    expect tab.is_visible(present_is_best) and not tab.is_visible("Apply this cast")
  })
}

test "a proposal marks who is new and who moves, and says whom no part fits" {
  set_time_limit(120s)
  play(() => {
    (choir, _) = (without_arranger(Group()), new_singer("tia", "C4-A5"))
    tab = choir.director.open_tab("{choir.song_address()}?shift=3")
    tab.click("Propose a cast")
    in_c = "Ready | in C major, down 2 semitones"
    expect standings(tab) == "Now | {in_c} | Proposed | {in_c}"
    expect parts(tab) == "Soprano | sue | tia new | Alto | ali | Bass | bob"
    tab.click("Apply this cast")
    expect tab.is_visible("Parts in C major, down 2 semitones")

    lou = new_singer("lou", "A2-E4")
    tab.reload()
    tab.click("Propose a cast")
    expect standings(tab) == "Now | {in_c} | Proposed | Ready | in E major, up 2 semitones"
    expect parts(tab)
      == "Soprano | tia | Alto | ali | sue moves from Soprano | Bass | bob | lou new"
    expect headline(tab) == "This cast has 5 singers."

    lou.set_range("B2-E4")
    expect becomes_true(15s, () => tab.is_visible(present_is_best))
    expect absent(tab) == ["lou (no open part fits in this key)"]
  })
}

test "a proposal gives the chosen key if its cast can sing that, and says so if not" {
  set_time_limit(120s)
  play(() => {
    in_b = "in B major, down 3 semitones"
    (range, key, mark) = each(
      ("A3-A5", in_b, "Chosen key"),
      ("C4-A5", "in C major, down 2 semitones", "Not the chosen key"),
    )
    (choir, _) = (without_arranger(Group()), new_singer("tia", range))
    choir.choose(-3)
    tab = open_proposal(choir)
    expect standings(tab) == "Now | Ready | {in_b} | Chosen key | Proposed | Ready | {key} | {mark}"
    tab.click("Apply this cast")
    expect tab.texts(css(".verdict :is(.badge, h2)")) == ["Ready", mark, "Sing it {key}"]
    expect tab.is_visible("Parts {key}") and choir.cast()[0] == "Soprano: sue tia"
    expect choir.song().key_choice.shift == -3
  })
}

test "a song with no written key is proposed in semitones, and follows who is left out" {
  play(() => {
    choir = without_arranger(Group.uncast())
    choir.sue.set_range("B♭3-B♭4")
    choir.ali.set_range("D4-D5")
    choir.director.send(Server.roster.set_singing(choir.bob.id, false))
    solo = Arrangement {
      title: "Solo",
      parts: [Part { id: 1, name: "Lead", range: notes("C4-C5") }],
    }

    tab = open_proposal(choir.with_song(solo))
    expect parts(tab) == "Lead | sue new" and standings(tab).ends_with("| down 2 semitones")
    leave_out(tab, "sue")
    expect parts(tab) == "Lead | ali new" and standings(tab).ends_with("| up 2 semitones")
    expect absent(tab) == ["sue (left out)"]
    tab.click("Apply this cast")
    expect tab.is_visible("Sing it up 2 semitones")
  })
}

test "a proposal follows her choices, and forgets them when it's closed" {
  set_time_limit(120s)
  play(() => {
    (choir, _) = (Group.uncast(), new_singer("tia", "C4-A5"))
    choir.place(new_singer("pia", "?"), none, alto)
    choir.place(choir.sue, none, soprano)
    tab = open_proposal(choir)
    expect not tab.is_visible("Keep Bass")
    tab.click("Keep Soprano")
    expect parts(tab) == "Soprano | sue | Alto | ali new | pia (no range yet) | Bass | bob new"
    so_far = "in C major, down 2 semitones, so far"
    expect standings(tab) == "Now | Needs singers | {so_far} | Proposed | Needs ranges | {so_far}"
    expect absent(tab) == ["ari (no range yet)", "tia (no open part fits in this key)"]
    tab.press_in("Singers to leave out", "down")
    expect tab.texts(role(:option)) == ["ali", "bob", "tia"]
    tab.press("escape")

    tab.click("Keep Soprano")
    leave_out(tab, "ali")
    expect parts(tab)
      == "Soprano | tia new | Alto | pia (no range yet) | sue moves from Soprano | Bass | bob new"
    expect standings(tab).ends_with("Proposed | Needs ranges | in D major, as written, so far")
    expect absent(tab) == ["ali (left out)", "ari (no range yet)"]

    tab.click("Keep Soprano")
    if each(false, true) { tab.reload() } else { tab.click("Close") }
    tab.click("Propose a cast")
    expect not tab.is_checked("Keep Soprano") and absent(tab) == ["ari (no range yet)"]
  })
}

test "a proposal gives no key for now, if none of the song's singers has a range" {
  play(() => {
    choir = without_arranger(Group.uncast())
    choir.place(new_singer("pia", "?"), none, alto)
    expect standings(open_proposal(choir))
      == "Now | Needs singers | Proposed | Needs ranges | in C major, down 2 semitones, so far"
  })
}

test "a singer stays left out through a time when that doesn't apply" {
  set_time_limit(120s)
  play(() => {
    (choir, tia) = (without_arranger(Group()), new_singer("tia", "C4-A5"))
    (_, (dee, _)) = (new_singer("viv", "F3-D5"), invited("dee", :director))
    choir.place(tia, none, soprano)
    (tab, is_kept) = (open_proposal(choir), each(true, false))
    leave_out(tab, "tia")
    for is_free in [false, true] {
      if is_kept {
        tab.click("Keep Soprano")
      } else {
        dee.send(Server.roster.set_singing(tia.id, is_free))
        wait(15s)
      }

      if not is_free { leave_out(tab, "viv") }
    }

    expect parts(tab) == "Soprano | sue | Alto | ali | Bass | bob"
    expect absent(tab).map(it => it.replace(" loses Soprano", ""))
      == ["dee (no range yet)", "tia (left out)", "viv (left out)"]
    for label in ["Close", "Propose a cast"] { tab.click(label) }
    expect absent(tab) == ["dee (no range yet)"]
  })
}

test "a proposal marks whoever would lose a part" {
  play(() => {
    (choir, _) = (without_arranger(Group()), new_singer("tia", "C4-A5"))
    choir.place(new_singer("nat", "C4-C5"), none, alto)
    tab = open_proposal(choir)
    leave_out(tab, "sue")
    expect standings(tab) == "Now | No key fits | Proposed | Ready | in D major, as written"
    expect absent(tab)
      == ["nat (no open part fits in this key) loses Alto", "sue (left out) loses Soprano"]
    expect headline(tab) == "This cast has 3 singers, and 2 would lose their parts."
    tab.click("Apply this cast")
    expect choir.cast() == ["Soprano: tia", "Alto: ali", "Bass: bob"]
  })
}

test "a proposal says at its top if someone who is left out would lose her part" {
  set_time_limit(120s)
  play(() => {
    (choir, tia) = (without_arranger(Group()), new_singer("tia", "C4-A5"))
    choir.place(tia, none, soprano)
    tab = open_proposal(choir)
    leave_out(tab, "tia")
    expect headline(tab) == "This cast has 3 singers, and 1 would lose her part."

    choir.place(tia, soprano, none)
    expect becomes_true(15s, () => headline(tab) == "This cast has 3 singers.")
    expect absent(tab) == ["tia (left out)"] and tab.is_visible(present_is_best)
  })
}

test "if no cast works, it says how near one comes, or that the kept parts have no key" {
  set_time_limit(120s)
  play(() => {
    (choir, tia) = (Group(), new_singer("tia", "C4-A5"))
    choir.bob.set_range("G2-E4")
    tab = open_proposal(choir)
    for name in ["Keep Soprano", "Keep Bass"] { tab.click(name) }
    expect headline(tab) == "No cast works, since the kept parts have no key."
    for name in ["Keep Soprano", "Keep Bass"] { tab.click(name) }
    expect headline(tab) == "This cast has 4 singers."

    if each(false, true) {
      leave_out(tab, "tia")
    } else {
      choir.director.send(Server.roster.set_singing(tia.id, false))
      wait(15s)
    }

    expect headline(tab) == "No cast works. At best, 2 of the 3 open parts can be filled."
    expect parts(tab) == "" and not tab.is_visible("Apply this cast")
  })
}

test "a singer and an arranger aren't offered a proposal" {
  play(() => {
    choir = Group.uncast()
    for client in [copy choir.sue.client, copy choir.arranger] {
      tab = client.open_tab(choir.song_address())
      expect tab.is_visible("Not ready yet") and not tab.is_visible("Propose a cast")
    }
  })
}

test "a director makes her choices and applies a cast with no mouse" {
  play(() => {
    (choir, _) = (without_arranger(Group()), new_singer("tia", "C4-A5"))
    tab = choir.director.open_tab(choir.song_address())
    tab.press_in("Propose a cast", "enter")
    tab.press("escape")
    expect tab.count(css("dialog")) == 0 and tab.is_focused("Propose a cast")

    // She keeps Alto, and leaves out the second of Bob, Sue and Tia.
    for key in "enter tab tab space tab tab down down enter".words() { tab.press(key) }
    expect tab.is_checked("Keep Alto") and absent(tab) == ["sue (left out) loses Soprano"]
    for key in ["tab", "tab", "enter"] { tab.press(key) }
    expect choir.cast() == ["Soprano: tia", "Alto: ali", "Bass: bob"]
    expect tab.is_focused("Propose a cast")
  })
}

test "on a phone, a long proposal fits the width, and its buttons stay in view" {
  set_time_limit(120s)
  play(() => {
    choir = Group()
    for letter in "abcdefgh".chars { _ = new_singer("{letter}".repeat(60), "C4-A5") }
    tab = choir.director.open_tab(choir.song_address())
    tab.resize(360, 640)
    tab.click("Propose a cast")
    leave_out(tab, "a".repeat(60))
    expect not tab.overflows_horizontally(css("dialog"))
    button = tab.bounding_box("Apply this cast")
    expect button.x + button.width <= 360.0 and button.y + button.height <= 640.0
  })
}

// ## When the song changes behind it

// Makes a change that the screen doesn't hear of, and then presses Apply.
fn apply_behind(tab: BrowserTab, change: fn()) {
  tab.set_network(:offline)
  change()
  tab.click("Apply this cast")
  tab.set_network(:ok)
  wait(10s)
}

test "a proposal whose shift no longer holds is refused, and the fresh one can be applied" {
  play(() => {
    choir = Group.uncast()
    tab = open_proposal(choir)
    apply_behind(tab, () => choir.sue.set_range("G3-E5"))
    expect is_refused(tab) and choir.cast() == ["Soprano: ", "Alto: ", "Bass: "]
    expect parts(tab) == "Soprano | sue new | Alto | ali new | Bass | bob new"
    expect standings(tab).ends_with("Ready | in B major, down 3 semitones")
    tab.click("Apply this cast")
    expect tab.is_visible("Sing it in B major, down 3 semitones")
  })
}

test "a proposal is refused after a singer leaves or is placed, or a part is added" {
  set_time_limit(120s)
  play(() => {
    (choir, (dee, _)) = (Group.uncast(), invited("dee", :director))
    tenor = Part { id: 4, name: "Tenor", range: notes("C3-G4") }
    (tab, change) = (open_proposal(choir), each(0..3))
    apply_behind(tab, () => match change {
      0 => dee.send(Server.roster.set_singing(choir.bob.id, false))
      1 => dee.send(choir.placing(choir.ali, none, alto))
      else => choir.correct(it => it.parts.push(tenor))
    })

    expect is_refused(tab) and choir.cast()[0] == "Soprano: "
    expect headline(tab)
      == [
        "No cast works. At best, 2 of the 3 open parts can be filled.",
        "This cast has 3 singers.",
        "No cast works. At best, 3 of the 4 open parts can be filled.",
      ][change]
  })
}

test "a range that leaves the proposal as it was doesn't stop it, seen or not" {
  play(() => {
    choir = Group()
    choir.place(choir.sue, soprano, none)
    tab = open_proposal(choir)
    choir.bob.set_range("E2-D4")
    wait(15s)
    apply_behind(tab, () => choir.ali.set_range("G3-D5"))
    expect tab.count(css("dialog")) == 0 and tab.is_visible("Sing it in C major, down 2 semitones")
  })
}

test "after a refusal, it proposes afresh with her choices that still apply" {
  set_time_limit(120s)
  play(() => {
    (choir, _) = (without_arranger(Group()), new_singer("tia", "C4-A5"))
    (_, _) = (new_singer("tom", "E2-E4"), new_singer("lou", "E2-E4"))
    tab = open_proposal(choir)
    for name in ["Keep Soprano", "Keep Alto"] { tab.click(name) }
    leave_out(tab, "lou")
    apply_behind(tab, () => choir.director.send(Server.roster.set_singing(choir.sue.id, false)))
    expect is_refused(tab) and tab.is_checked("Keep Alto") and not tab.is_visible("Keep Soprano")
    expect parts(tab) == "Soprano | tia new | Alto | ali | Bass | bob | tom new"
    expect absent(tab) == ["lou (left out)"]
  })
}

test "a press is stopped once if someone else's change has altered the proposal under it" {
  play(() => {
    choir = Group.uncast()
    tab = open_proposal(choir)
    choir.sue.set_range("G3-E5")
    expect becomes_true(15s, () => standings(tab).ends_with("down 3 semitones"))
    tab.click("Apply this cast")
    expect is_refused(tab) and choir.cast()[0] == "Soprano: "
    tab.click("Apply this cast")
    expect tab.is_visible("Sing it in B major, down 3 semitones")
  })
}

const first_cast: List<Text> = ["Soprano: sue", "Alto: ali", "Bass: bob"]

test "a press is stopped once if the proposal has changed by way of no cast working" {
  set_time_limit(120s)
  play(() => {
    (choir, _) = (without_arranger(Group()), new_singer("tia", "C4-A5"))
    if each(false, true) { choir.bob.set_range("E2-E3") }
    tab = open_proposal(choir)
    choir.bob.set_range("E2-E3")
    expect becomes_true(15s, () => headline(tab).starts_with("No cast works"))
    choir.bob.set_range("A2-E4")
    expect becomes_true(15s, () => standings(tab).ends_with("in E major, up 2 semitones"))
    tab.click("Apply this cast")
    expect is_refused(tab) and choir.cast() == first_cast
    tab.click("Apply this cast")
    expect choir.cast() == ["Soprano: tia", "Alto: ali sue", "Bass: bob"]
  })
}

test "a change by way of nothing to apply stops a press too, unless she has chosen since" {
  set_time_limit(120s)
  play(() => {
    (choir, tia) = (without_arranger(Group()), new_singer("tia", "C4-A5"))
    (tab, (dee, _)) = (open_proposal(choir), invited("dee", :director))
    dee.send(choir.placing(tia, none, soprano))
    expect becomes_true(15s, () => tab.is_visible(present_is_best))
    dee.send(choir.placing(choir.sue, soprano, none))
    expect becomes_true(
      15s,
      () => standings(tab).ends_with("Proposed | Ready | in D major, as written"),
    )
    if each(false, true) {
      leave_out(tab, "sue")
      tab.click("Remove: sue")
    } else {
      tab.click("Apply this cast")
      expect is_refused(tab) and choir.cast() == ["Soprano: tia", "Alto: ali", "Bass: bob"]
    }

    tab.click("Apply this cast")
    expect choir.cast() == ["Soprano: tia", "Alto: ali sue", "Bass: bob"]
  })
}

test "a press is stopped once if no cast worked when she was last refused" {
  play(() => {
    choir = Group.uncast()
    tab = open_proposal(choir)
    apply_behind(tab, () => choir.sue.set_range("G3-C5"))
    expect is_refused(tab) and headline(tab).starts_with("No cast works")
    choir.sue.set_range("G3-F5")
    expect becomes_true(15s, () => tab.is_visible("Apply this cast"))
    tab.click("Apply this cast")
    expect is_refused(tab) and choir.cast()[0] == "Soprano: "
    tab.click("Apply this cast")
    expect choir.cast() == first_cast
  })
}

test "a press is stopped once if the change came with the answer to something else that she did" {
  play(() => {
    (choir, _) = (without_arranger(Group()), new_singer("tia", "C4-A5"))
    tab = choir.director.open_tab(choir.song_address())
    tab.set_network(:late_request(3s))
    tab.click("Take ali off Alto")
    tab.click("Propose a cast")
    choir.bob.set_range("A2-E4")
    wait(15s)
    expect standings(tab).ends_with("in E major, up 2 semitones") and choir.cast()[1] == "Alto: "
    tab.click("Apply this cast")
    expect is_refused(tab) and choir.cast()[0] == "Soprano: sue"
  })
}

test "a double click or a quick second Enter is one press, on a proposal that has changed" {
  set_time_limit(120s)
  play(() => {
    choir = Group.uncast()
    tab = open_proposal(choir)
    for range in [each("G3-F5", "G3-C5"), "G3-E5"] {
      choir.sue.set_range(range)
      wait(15s)
    }

    if each(true, false) {
      tab.double_click("Apply this cast")
    } else {
      for _ in 0..2 { tab.press_in("Apply this cast", "enter") }
    }

    wait(2s)
    expect is_refused(tab) and choir.cast()[0] == "Soprano: "
    tab.press_in("Apply this cast", "enter")
    expect choir.cast() == first_cast
  })
}

test "a proposal that changes back stops a press just if another cast was offered in between" {
  play(() => {
    (choir, is_other_cast) = (Group.uncast(), each(true, false))
    tab = open_proposal(choir)
    for range in [if is_other_cast { "G3-E5" } else { "G3-C5" }, "G3-F5"] {
      choir.sue.set_range(range)
      wait(15s)
    }

    tab.click("Apply this cast")
    expect is_refused(tab) == is_other_cast and (choir.cast() == first_cast) != is_other_cast
  })
}

test "a director whose reply is lost isn't told that nobody was moved" {
  play(() => {
    tab = open_proposal(Group.uncast())
    tab.set_network(:lost_reply(1))
    tab.click("Apply this cast")
    wait(10s)
    expect tab.count(css("dialog")) == 0 and tab.is_visible("Sing it in C major, down 2 semitones")
  })
}

// ## Any run of her choices and other people's changes

// An open proposal, and the choices that she has made in it and not taken back. `shown` is all that
// it has shown since she opened it, last changed her choices or was last refused.
type Sitting {
  rng: random.Rng,
  choir: Group,
  singers: List<Member>,
  tab: BrowserTab,
  choices: Choices = Choices {},
  shown: List<Outcome> = [],
}

fn Sitting.new(seed: Int) -> Sitting {
  choir = without_arranger(Group())
  (tia, viv) = (new_singer("tia", "C4-A5"), new_singer("viv", "F3-D5"))
  singers: List<Member> = [choir.sue, choir.ali, choir.bob, tia, viv]
  Sitting { rng: random.new(seed), tab: open_proposal(choir), choir, singers }
}

fn Sitting.outcome(self, song: book.Song) -> Outcome {
  before = Lineup.of(song.arrangement, song.key_choice.shift, song.sections)
  proposal.for_song(before, song.available, @choices)
}

fn Sitting.free_singers(self, song: book.Song) -> List<fit.Singer> {
  song.available.filter(singer => {
    not song.sections.any(it => @choices.kept.has(it.id) and it.has_singer(singer.id))
  })
}

// Each of these makes a choice, or takes it back, if the dialog offers it.
fn Sitting.choose_singer(edit self, song: book.Song) {
  free = @free_singers(song)
  if free.is_empty() { return }
  singer = free[@rng.below(free.size)]
  @shown.clear()
  if @choices.left_out.add(singer.id) { return leave_out(@tab, singer.name) }
  @choices.left_out.swap_remove(singer.id)
  @tab.click("Remove: {singer.name}")
}

fn Sitting.choose_part(edit self, song: book.Song) {
  section = song.sections[@rng.below(song.sections.size)]
  if section.singers.is_empty() { return }
  @shown.clear()
  if not @choices.kept.add(section.id) { @choices.kept.swap_remove(section.id) }
  @tab.click("Keep {section.name}")
}

fn Sitting.change_elsewhere(edit self, song: book.Song) {
  singer = @singers[@rng.below(@singers.size)]
  if not song.available.any(it => it.id == singer.id) {
    @choir.director.send(Server.roster.set_singing(singer.id, true))
  } else {
    from = song.sections.first_where(it => it.has_singer(singer.id))?.id
    match @rng.below(4) {
      0 => @choir.director.send(Server.roster.set_singing(singer.id, false))
      1 => @choir.place(singer, from, song.sections.get(@rng.below(4))?.id)
      else => singer.set_range(["E2-A5", "E2-E4", "A2-F5", "G3-A5"][@rng.below(4)])
    }
  }

  wait(15s)
}

fn offers_a_cast(outcome: Outcome) -> Bool {
  outcome is :found(idea) and not idea.changes_nothing()
}

fn Sitting.press_apply(edit self, song: book.Song) {
  now = @outcome(song)
  expect @tab.is_visible("Apply this cast") == offers_a_cast(now)
  :found(idea) = now else return
  if idea.changes_nothing() { return }
  has_changed = @shown[0] != now or @shown.any(it => offers_a_cast(it) and it != now)
  @shown.clear()
  @tab.click("Apply this cast")
  expect is_refused(@tab) == has_changed
  saved = Lineup.of(song.arrangement, none, @choir.song().sections).cast
  expect saved == if has_changed { idea.before.cast } else { idea.cast }
  if has_changed { return }
  @choices = Choices {}
  @tab.click("Propose a cast")
}

fn Sitting.check_screen(self, song: book.Song) {
  left_out = @free_singers(song).filter(it => @choices.left_out.has(it.id))
  expect @tab.texts(css(".left-out .chip")) == left_out.map(it => "{it.name} ×").sorted()
  for section in song.sections {
    if section.singers.is_empty() { continue }
    expect @tab.is_checked("Keep {section.name}") == @choices.kept.has(section.id)
  }

  :found(idea) = @outcome(song) else {
    expect headline(@tab).starts_with("No cast works")
    return
  }

  for section in song.sections {
    shown = @tab.texts(css("[aria-label='Proposed for {section.name}'] li"))
    names = song.available.filter(it => idea.cast.get(it.id) == section.id).map(it => it.name)
    expect shown.map(it => Text(it.cut(' ').0)) == names.sorted()
  }
}

type Act = choose_singer | choose_part | change_elsewhere | press_apply

// Each step is drawn from `acts`.
fn Sitting.play_steps(edit self, acts: [Act]) {
  for _ in 0..60 {
    song = @choir.song()
    @shown.push(@outcome(song))
    match acts[@rng.below(acts.size)] {
      :choose_singer => @choose_singer(song)
      :choose_part => @choose_part(song)
      :change_elsewhere => @change_elsewhere(song)
      :press_apply => @press_apply(song)
    }

    @check_screen(@choir.song())
  }
}

test "a proposal respects each choice that she hasn't taken back, whatever else happens" {
  set_time_limit(5m)
  play(() => {
    var sitting = Sitting(each(0..6))
    sitting.play_steps([:choose_singer, :choose_part, :change_elsewhere, :change_elsewhere])
  })
}

test "a press is refused just when the proposal has changed under her, however that came about" {
  set_time_limit(5m)
  play(() => {
    var sitting = Sitting(each(0..8))
    sitting.play_steps(
      Act.all + List.filled(2, Act.press_apply) + List.filled(4, Act.change_elsewhere)
    )
  })
}
