// No two people have the same name, and nor do two parts of a song.
import calls { Edit, ExportCall }
import test_tabs { css }
import server/scenarios { TestClient, checkpoint, consistently, kill, start }
import ../share/arrangement { Arrangement, Part }
import ../share/examples { notes }
import ./account { UserName, mailed_code, signed_in }
import ./group { new_arranger }
import ./main { play }
import ./people { accept, id_of, invited, send_invitation }
import ./songs

with scenarios

pub const name_is_taken = "Someone already has this name. Add an initial or a surname."
pub const part_name_is_taken = "Another part already has this name."

pub fn renaming(client: TestClient, name: Str) -> ExportCall<UserName> {
  Server.account.rename(Edit.of(client.send(Server.account.me()).name, name))
}

fn listed_names(director: TestClient) -> List<Text> {
  director.send(Server.people.list()).map(it => it.name)
}

pub fn song_with(part_names: [Str]) -> Arrangement {
  var parts = List<Part>()
  for id, name in part_names { parts.push(Part { id, name, range: notes("A3-B4") }) }
  Arrangement { title: "Duet", parts }
}

test "a name that another account has is refused at its field, and nothing is saved or mailed"
    with test_tabs {
  set_time_limit(120s)
  play(() => {
    (director, (sam, sam_id), (bo, _)) = (signed_in("director"), invited("Sam"), invited("Bo"))
    _ = sam.send(renaming(sam, "Sam Lee"))
    if each(false, true) { director.send(Server.people.set_disabled(sam_id, true)) }

    (people_tab, since) = (director.open_tab("/people"), checkpoint())
    people_tab.type("Their name", " sam  LEE ")
    people_tab.type("Their email", "lee@example.com")
    people_tab.click("Invite")
    expect people_tab.texts(css(".field-error")) == [name_is_taken]
    expect people_tab.attribute("Their name", "aria-invalid") == "true"

    account_tab = bo.open_tab("/account")
    account_tab.type("Your name", "SAM LEE")
    account_tab.click("Save name")
    expect account_tab.texts(css(".field-error")) == [name_is_taken]
    expect account_tab.attribute("Your name", "aria-invalid") == "true"

    expect consistently(20s, () => since.outgoing_calls("MAIL").is_empty())
    expect listed_names(director) == ["Director", "Sam Lee", "Bo"]

    people_tab.type("Their name", "Sam L.")
    people_tab.click("Invite")
    _ = mailed_code("lee", since)
    director.send(Server.people.invite("Zoé", "zoe1@example.com", :singer))
    director.send(Server.people.invite("Zoe", "zoe2@example.com", :singer))
    expect listed_names(director) == ["Director", "Sam Lee", "Bo", "Sam L.", "Zoé", "Zoe"]
  })
}

test "a song's parts can't differ only in how many spaces come in a row" {
  play(() => {
    expect new_arranger().send(Server.songs.add(song_with(["Alto 1", "Alto  1"]))) fails e
      and e.message == part_name_is_taken
  })
}

test "nobody clashes with herself, and a refused invitation leaves the last one as it was" {
  play(() => {
    (director, (bo, _)) = (signed_in("director"), invited("Bo"))
    expect bo.send(renaming(bo, "BO")) == "BO"
    _ = send_invitation(director, "Kim")
    latest = send_invitation(director, "Kim")
    expect director.send(Server.people.invite("bo", "kim@example.com", :director)) fails e
      and e.message == name_is_taken
    me = accept(latest).send(Server.account.me())
    expect me.name == "Kim" and me.role is :singer
  })
}

test "a withdrawn invitation frees its name" {
  play(() => {
    director = signed_in("director")
    kim = send_invitation(director, "Kim")
    elsewhere = Server.people.invite("Kim", "other@example.com", :singer)
    expect director.send(elsewhere) fails e and e.message == name_is_taken
    director.send(Server.people.withdraw(kim.id))
    director.send(elsewhere)
    expect listed_names(director) == ["Director", "Kim"]
  })
}

test "a director who is added by the settings gets the first name that's free" {
  play(() => {
    director = signed_in("director")
    director.send(Server.people.invite("DIRECTOR  3", "three@example.com", :singer))
    for name in ["second", "third"] { start(["ADMIN_EMAIL={name}@example.com"]) }
    _ = director.send(renaming(director, "Dana"))
    start(["ADMIN_EMAIL=fourth@example.com"])
    expect listed_names(director) == ["Dana", "DIRECTOR  3", "Director 2", "Director 4", "Director"]
  })
}
