// Invitations to an address where one is already waiting, or that mail can't reach.
import calls { Seen }
import test_tabs { css }
import server/scenarios { anonymous, checkpoint, consistently, set_peer, wait }
import ./account { mailed_code, signed_in }
import ./casting
import ./group { Group, soprano }
import ./main { play }
import ./people { id_of }
import ./refusals { already_invited, name_is_taken }
import ./reset

with scenarios

const family = "family@example.com"

// Invites Amy at the family's address, puts her on Soprano, and returns the code in her link.
fn invite_amy(choir: Group) -> Text {
  since = checkpoint()
  choir.director.send(Server.people.invite("Amy", family, :singer))
  amy = id_of(choir.director, "family")
  choir.director.send(Server.casting.place(choir.song_id, amy, Seen.of(none), soprano))
  mailed_code("family", since)
}

fn accepting(code: Str) -> calls.ExportCall<()> { Server.reset.set_password(code, "a-password") }

test "a second person at a waiting invitation's address is refused, and nothing is saved or mailed"
    with test_tabs {
  set_time_limit(120s)
  play(() => {
    choir = Group()
    code = invite_amy(choir)
    (everyone, since) = (choir.director.send(Server.people.list()), checkpoint())
    tab = choir.director.open_tab("/people")
    for (name, email, field, message) in [
      ("Ben", family, "Their email", already_invited("Amy")),
      ("Ben", "Family@Example.com", "Their email", already_invited("Amy")),
      ("Bob", family, "Their name", Text(name_is_taken)),
    ] {
      tab.type("Their name", name)
      tab.type("Their email", email)
      tab.type("Their role", "Director")
      tab.click("Invite")
      expect tab.texts(css(".field-error")) == [message]
      expect tab.attribute(field, "aria-invalid") == "true"
    }

    expect consistently(20s, () => since.outgoing_calls("MAIL").is_empty())
    expect choir.director.send(Server.people.list()) == everyone
    expect choir.cast()[0] == "Soprano: Amy sue"
    anonymous().send(accepting(code))
  })
}

test "an invitation that has expired still holds its address" {
  play(() => {
    choir = Group()
    _ = invite_amy(choir)
    wait(8 * 24h)
    expect signed_in("director").send(Server.people.invite("Ben", family, :singer)) fails e
      and e.field == "email"
      and e.message == already_invited("Amy")
  })
}

test "someone who is invited again gets a new link, spelling and role, and keeps her part" {
  play(() => {
    choir = Group()
    (old_code, since) = (invite_amy(choir), checkpoint())
    choir.director.send(Server.people.invite("AMY", family, :arranger))
    expect anonymous().send(accepting(old_code)) fails _
    anonymous().send(accepting(mailed_code("family", since)))
    me = signed_in("family").send(Server.account.me())
    expect me.name == "AMY" and me.role is :arranger and choir.cast()[0] == "Soprano: AMY sue"
  })
}

test "once an invitation is withdrawn, someone else can be invited there, and has no part" {
  play(() => {
    choir = Group()
    _ = invite_amy(choir)
    choir.director.send(Server.people.withdraw(id_of(choir.director, "family")))
    choir.director.send(Server.people.invite("Ben", family, :singer))
    expect choir.song().available.any(it => it.name == "Ben") and choir.cast()[0] == "Soprano: sue"
  })
}

test "an invitation that the mail relay refuses is reported only in the server's log" {
  play(() => {
    (director, since) = (signed_in("director"), checkpoint())
    set_peer("smtp", :status(550))
    director.send(Server.people.invite("Amy", family, :singer))
    wait(1m)
    expect director.send(Server.people.list()).any(it => it.name == "Amy" and it.is_invited)
    expect since.was_logged("the mail was refused (550")
  })
}
