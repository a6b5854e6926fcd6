// What becomes of the waiting invitations when a director is disabled or given a lower role.
import server/scenarios { TestClient, anonymous, checkpoint, kill, start }
import ../share/roles { Role }
import ./account { signed_in }
import ./main { play }
import ./people { accept, id_of, invited, send_invitation }

with scenarios

// Dana and Eve are the only directors who can sign in.
data Office { dana: TestClient, dana_id: Text, eve: TestClient, eve_id: Text }

fn Office.new() -> Office {
  ((dana, dana_id), (eve, eve_id)) = (invited("Dana", :director), invited("Eve", :director))
  dana.send(Server.people.set_disabled(id_of(dana, "director"), true))
  Office { dana, dana_id, eve, eve_id }
}

fn Office.role_of(self, name: Str) -> Role? {
  @dana.send(Server.people.list()).first_where(it => it.name == name)?.role
}

test "a removed director's spare invitation lets her back in only as a singer" {
  set_time_limit(120s)
  play(() => {
    (office, is_disabled, is_restarted) = (Office(), each(true, false), each(false, true))
    link = send_invitation(office.eve, "Spare", :director)
    office.dana.send(
      if is_disabled {
        Server.people.set_disabled(office.eve_id, true)
      } else {
        Server.people.set_role(office.eve_id, :arranger)
      }
    )

    if is_restarted {
      kill()
      start([])
    }

    spare = accept(link)
    expect spare.send(Server.account.me()).role is :singer
    for call in [
      Server.people.set_disabled(office.dana_id, true),
      Server.people.set_role(link.id, :director),
    ] {
      expect spare.send(call) fails e and e.kind is :forbidden
    }

    expect spare.send(Server.people.list()) fails e and e.kind is :forbidden
    office.dana.send(Server.people.set_disabled(office.eve_id, false))
    expect office.role_of("Spare") == Role.singer
  })
}

test "a director's invitation outlasts changes that remove no director who can sign in" {
  play(() => {
    (_, ari_id) = invited("Ari", :arranger)
    office = Office()
    dot = send_invitation(office.dana, "Dot", :director)
    _ = send_invitation(office.eve, "Spare", :director)
    for call in [
      Server.people.set_disabled(ari_id, true),
      Server.people.set_role(dot.id, :singer),
      Server.people.withdraw(dot.id),
    ] {
      office.dana.send(call)
      expect office.role_of("Spare") == Role.director
    }

    expect office.dana.send(Server.people.set_role(office.dana_id, :singer)) fails e
      and e.kind is :forbidden
    expect office.role_of("Spare") == Role.director
  })
}
