// Scenes get their users from `signed_in` here, and from `invited` in people.tests.
// `Server.FILE.NAME(…)` makes the call that the page would. A client's `send` sends it and returns
// the result, or fails as it would on the page. `post_call` returns the whole reply.
import calls { ExportCall }
import test_tabs { BrowserTab, css, open_tab }
import server/scenarios {
  Checkpoint, TestClient, anonymous, as_user, becomes_true, checkpoint, consistently, last_as_reply,
}
import ./main { play }
import ./people { invited }

// Returns the code at the end of the link in the newest mail to them.
pub fn mailed_code(name: Str, since: Checkpoint) -> Text {
  to_them: Text = "MAIL {name.lower_ascii()}@example.com"
  expect becomes_true(20s, () => not since.outgoing_calls(to_them).is_empty())
  line = copy last_as_reply(since.outgoing_calls(to_them)).body.lines()[0]
  Text(line.cut('#').1 else panic("each mail starts with a link"))
}

// The settings in `play` add a director, who is `signed_in("director")`.
pub fn signed_in(name: Str) -> TestClient {
  signing_in = Server.account.sign_in("{name}@example.com", "a-password")
  as_user(name).with_login(anonymous().post_call(signing_in))
}

pub fn renaming(client: TestClient, name: Str) -> ExportCall<UserName> {
  Server.account.rename(Edit.of(client.send(Server.account.me()).name, name))
}

pub fn sign_in_by_form(tab: BrowserTab, name: Str, password: Str) {
  tab.type("Email", "{name}@example.com")
  tab.type("Password", password)
  tab.click("Sign in")
}

test "signing in takes the right password, which its owner can change" with scenarios, test_tabs {
  play(() => {
    (_, tab) = (invited("ann"), open_tab("/"))
    expect tab.is_visible("A Key for Everyone")
    sign_in_by_form(tab, "ann", "a-wrong-one")
    expect tab.is_visible("Those details don't match an account.")
    sign_in_by_form(tab, "ann", "a-password")
    tab.visit("/account")
    tab.type("Current password", "a-password")
    tab.type("New password", "another-password")
    tab.click("Change password")
    expect tab.is_visible("Your password has been changed.")
  })
}

test "a visitor isn't offered a way to join, and is refused if she calls for one"
    with scenarios, test_tabs {
  play(() => {
    (director, tab, since) = (signed_in("director"), open_tab("/"), checkpoint())
    expect tab.is_visible("New to the group? Ask your director for an invitation.")
    expect tab.texts(css("button, a")) == ["Sign in", "Forgot your password?"]

    signed_out = signed_in("director")
    expect signed_out.post("/_calls/sign_out", "").status() == 204
    codes: List<Text?> = [none, "", "123456"]
    for visitor in [anonymous(), signed_out] {
      for code in codes {
        joining = Server.account.join("bo", "bo@example.com", "a-password", code)
        expect visitor.send(joining) fails e
          and e.kind is :forbidden
          and e.message == "You need an invitation to join."
      }
    }

    expect consistently(20s, () => since.outgoing_calls("MAIL").is_empty())
    expect director.send(Server.people.list()).size == 1
    expect anonymous().send(Server.account.sign_in("bo@example.com", "a-password")) fails _
  })
}

test "a member changes her name, and the header follows" with scenarios, test_tabs {
  play(() => {
    tab = invited("ann").0.open_tab("/account")
    tab.type("Your name", "Annie")
    tab.click("Save name")
    expect tab.is_visible("Annie")
  })
}
