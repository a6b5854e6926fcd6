import test_tabs { css, open_tab }
import server/scenarios { TestClient, anonymous, becomes_true, checkpoint }
import ./account { mailed_code, signed_in }
import ./group { Group }
import ./main { play }
import ./people
import ./reset
import ../share/roles { Role }

// Returns someone whom the director has invited, and their account's id.
pub fn invited(name: Str, role: Role = :singer) -> (TestClient, Text) {
  link = send_invitation(signed_in("director"), name, role)
  (accept(link), link.id)
}

// An invitation as it was mailed, with the id of its account.
pub data Link { id: Text, name: Text, code: Text }

pub fn send_invitation(director: TestClient, name: Str, role: Role = :singer) -> Link {
  since = checkpoint()
  director.send(Server.people.invite(name, "{name.lower_ascii()}@example.com", role))
  Link { id: id_of(director, name), name, code: mailed_code(name, since) }
}

// Chooses a password by the link, and signs in.
pub fn accept(link: Link) -> TestClient {
  anonymous().send(Server.reset.set_password(link.code, "a-password"))
  signed_in(link.name)
}

pub fn id_of(director: TestClient, name: Str) -> Text {
  everyone = director.send(Server.people.list())
  email = "{name.lower_ascii()}@example.com"
  copy (everyone.first_where(it => it.email == email) else panic("not listed")).id
}

test "a director invites another, demotes her, and disables her" with scenarios, test_tabs {
  play(() => {
    (office, since) = (signed_in("director").open_tab("/account"), checkpoint())
    office.click("People")
    office.type("Their name", "ann")
    office.type("Their email", "ann@example.com")
    office.type("Their role", "Director")
    office.click("Invite")
    anonymous().send(Server.reset.set_password(mailed_code("ann", since), "a-password"))

    ann = signed_in("ann")
    expect ann.send(Server.people.list()).size == 2

    // The list still shows her as invited, so the first try asks nothing, and is refused.
    for label in ["Change ann@example.com", "Make arranger"] { office.click(label) }
    expect office.has_text(css("body"), "The directors have just changed")
    for label in ["Change ann@example.com", "Make arranger", "Change role"] { office.click(label) }
    expect ann.send(Server.people.list()) fails e and e.kind is :forbidden
    office.click("Change ann@example.com")
    office.click("Disable account")
    office.click("Disable")
    expect ann.send(Server.people.list()) fails e and e.kind is :signed_out
  })
}

test "only a director is offered the accounts, or can change them" with scenarios, test_tabs {
  play(() => {
    ((ann, ann_id), (_, bo_id)) = (invited("ann", each(Role.singer, Role.arranger)), invited("bo"))
    expect not ann.open_tab("/").is_visible("People")
    for call in [
      Server.people.invite("cy", "cy@example.com", :singer),
      Server.people.set_role(ann_id, :director),
      Server.people.set_disabled(bo_id, true),
    ] {
      expect ann.send(call) fails e and e.kind is :forbidden
    }
  })
}

test "a director can disable another, even the first, but not herself" with scenarios {
  play(() => {
    ((ann, ann_id), first) = (invited("ann", :director), signed_in("director"))
    ann.send(Server.people.set_disabled(id_of(ann, "director"), true))
    expect first.send(Server.people.list()) fails e and e.kind is :signed_out
    expect ann.send(Server.people.set_disabled(ann_id, true)) fails e and e.kind is :forbidden
  })
}

test "someone who is disabled loses the screen that she has open" with scenarios, test_tabs {
  play(() => {
    choir = Group()
    tab = choir.sue.client.open_tab(choir.song_address())
    expect tab.screen().contains("Shenandoah")
    choir.director.send(Server.people.set_disabled(choir.sue.id, true))
    expect becomes_true(15s, () => tab.is_visible("Sign in"))
    expect tab.is_visible("Password") and not tab.screen().contains("Shenandoah")
  })
}
