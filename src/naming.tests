// No two people have the same name, and nor do two parts of a song.
import calls { Edit }
import random
import test_tabs { css }
import server/scenarios { TestClient, checkpoint, consistently, kill, start }
import ../share/arrangement { Arrangement, Part }
import ../share/examples { notes }
import ./account { mailed_code, renaming, signed_in }
import ./group { new_arranger }
import ./main { play }
import ./people { accept, id_of, invited, send_invitation }
import ./refusals { already_invited, is_accepted, name_is_taken, part_name_is_taken }
import ./songs
import ./roster

with scenarios

fn listed_names(director: TestClient) -> List<Text> {
  director.send(Server.people.list()).map(it => it.name)
}

fn song_with(part_names: [Str]) -> Arrangement {
  var parts = List<Part>()
  for id, name in part_names { parts.push(Part { id, name, range: notes("A3-B4") }) }
  Arrangement { title: "Duet", parts }
}

test "a name that another account has is refused at its field, and nothing is saved or mailed"
    with test_tabs {
  set_time_limit(120s)
  play(() => {
    (director, (sam, sam_id), (bo, _)) = (signed_in("director"), invited("Sam"), invited("Bo"))
    _ = sam.send(renaming(sam, "Sam Lee"))
    if each(false, true) { director.send(Server.people.set_disabled(sam_id, true)) }

    (people_tab, since) = (director.open_tab("/people"), checkpoint())
    people_tab.type("Their name", " sam  LEE ")
    people_tab.type("Their email", "lee@example.com")
    people_tab.click("Invite")
    expect people_tab.texts(css(".field-error")) == [name_is_taken]
    expect people_tab.attribute("Their name", "aria-invalid") == "true"

    account_tab = bo.open_tab("/account")
    account_tab.type("Your name", "SAM LEE")
    account_tab.click("Save name")
    expect account_tab.texts(css("[name=name][aria-invalid=true] .field-error")) == [name_is_taken]
    expect account_tab.is_focused("Your name")

    expect consistently(20s, () => since.outgoing_calls("MAIL").is_empty())
    expect listed_names(director) == ["Director", "Sam Lee", "Bo"]

    people_tab.type("Their name", "Sam L.")
    people_tab.click("Invite")
    _ = mailed_code("lee", since)
    director.send(Server.people.invite("Zoé", "zoe1@example.com", :singer))
    director.send(Server.people.invite("Zoe", "zoe2@example.com", :singer))
    expect listed_names(director) == ["Director", "Sam Lee", "Bo", "Sam L.", "Zoé", "Zoe"]
  })
}

test "a song's parts can't differ only in how many spaces come in a row" {
  play(() => {
    expect new_arranger().send(Server.songs.add(song_with(["Alto 1", "Alto  1"]))) fails e
      and e.message == part_name_is_taken
  })
}

test "nobody clashes with herself, and a refused invitation leaves the last one as it was" {
  play(() => {
    (director, (bo, _)) = (signed_in("director"), invited("Bo"))
    expect bo.send(renaming(bo, "BO")) == "BO"
    _ = send_invitation(director, "Kim")
    latest = send_invitation(director, "Kim")
    expect director.send(Server.people.invite("bo", "kim@example.com", :director)) fails e
      and e.message == name_is_taken
    me = accept(latest).send(Server.account.me())
    expect me.name == "Kim" and me.role is :singer
  })
}

test "a withdrawn invitation frees its name" {
  play(() => {
    director = signed_in("director")
    kim = send_invitation(director, "Kim")
    elsewhere = Server.people.invite("Kim", "other@example.com", :singer)
    expect director.send(elsewhere) fails e and e.message == name_is_taken
    director.send(Server.people.withdraw(kim.id))
    director.send(elsewhere)
    expect listed_names(director) == ["Director", "Kim"]
  })
}

test "a director who is added by the settings gets the first name that's free" {
  play(() => {
    director = signed_in("director")
    director.send(Server.people.invite("DIRECTOR  3", "three@example.com", :singer))
    for name in ["second", "third"] { start(["ADMIN_EMAIL={name}@example.com"]) }
    _ = director.send(renaming(director, "Dana"))
    start(["ADMIN_EMAIL=fourth@example.com"])
    expect listed_names(director) == ["Dana", "DIRECTOR  3", "Director 2", "Director 4", "Director"]
  })
}

// ## Names that are typed in drawn ways

// These are all different. Each letter is listed with the ways to type it, and "_" is a space.
const different_names: [Str] = ["e", "é", "è", "ée", "é_e", "e_é", "é_e_ж", "é_eж", "σσ", "σ_σ"]

table ways_to_type(letter: Char) -> [Str] {
  'e'  => ["e", "E"]
  'é'  => ["é", "É", "e\u{301}", "E\u{301}"]
  'è'  => ["è", "È", "e\u{300}", "E\u{300}"]
  'ж'  => ["ж", "Ж"]
  'σ'  => ["σ", "Σ", "ς"]
  else => [" ", "  ", "   ", "\u{a0} "]
}

// Returns one of `different_names`, and a way to type it.
fn draw_name(edit rng: random.Rng) -> (Text, Text) {
  name = different_names[rng.below(different_names.size)]
  var typed = " ".repeat(rng.below(3))
  for letter in name.chars {
    ways = ways_to_type(letter)
    typed.add(ways[rng.below(ways.size)])
  }

  (name, typed + " ".repeat(rng.below(3)))
}

test "a name is refused just when it's another account's or not the invited one's, however it's typed" (
  seed: u32,
) {
  set_time_limit(5m)
  play(() => {
    director = signed_in("director")
    singers = [invited("p0"), invited("p1")]

    // p0 and p1 rename themselves. The others are invited, invited again and withdrawn.
    var rng = random.new(seed), held = Map<Int, Text>()
    for _ in 0..40 {
      (who, (name, typed)) = (rng.below(5), draw_name(edit rng))
      is_free = held.all((other, its_name) => other == who or its_name != name)
      is_someone_else = who >= singers.size and held.get(who) is some(hers) and hers != name
      before = director.send(Server.people.list())
      waiting = before.first_where(it => it.email == "p{who}@example.com")?.name else ""
      is_saved = if singers.get(who) is some((client, _)) {
        is_accepted(client, renaming(client, typed), reason: name_is_taken)
      } else {
        is_accepted(
          director,
          Server.people.invite(typed, "p{who}@example.com", :singer),
          reason: if is_free { already_invited(waiting) } else { name_is_taken },
        )
      }

      expect is_saved == (is_free and not is_someone_else)
      if not is_saved {
        expect director.send(Server.people.list()) == before
        continue
      }

      expect listed_names(director).has(typed)
      held[who] = name
      match rng.below(4) {
        0 => director.send(Server.roster.set_singing(id_of(director, "p{who}"), false))
        1 if who >= singers.size => {
          director.send(Server.people.withdraw(id_of(director, "p{who}")))
          _ = held.swap_remove(who)
        }
        else => {}
      }
    }
  })
}

test "a song is refused just when two parts have one name, however it's typed" (seed: u32) {
  set_time_limit(5m)
  play(() => {
    ari = new_arranger()
    id = ari.send(Server.songs.add(song_with(["Lead"])))
    var rng = random.new(seed)
    for _ in 0..20 {
      drawn = List.filled_by(4, _ => draw_name(edit rng))
      are_different = Set.of(drawn.map(it => it.0)).size == drawn.size
      written = song_with(drawn.map(it => it.1[..]))
      correction = Edit.of(ari.send(Server.songs.to_correct(id)), written)
      expect is_accepted(ari, Server.songs.add(written), reason: part_name_is_taken)
        == are_different
      expect is_accepted(ari, Server.songs.correct(id, correction), reason: part_name_is_taken)
        == are_different
    }
  })
}
