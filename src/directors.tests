// What becomes of the waiting invitations when a director is disabled or given a lower role.
import calls { Seen }
import random
import test_tabs { css, wait }
import server/scenarios { TestClient, anonymous, checkpoint, kill, start }
import ../share/roles { Role }
import ./account { signed_in }
import ./book
import ./casting
import ./group { alto, bass, shenandoah, soprano }
import ./main { play }
import ./people { Link, Person, accept, id_of, invited, send_invitation }
import ./songs

with scenarios

// Dana and Eve are the only directors who can sign in.
data Office { dana: TestClient, dana_id: Text, eve: TestClient, eve_id: Text }

fn Office.new() -> Office {
  ((dana, dana_id), (eve, eve_id)) = (invited("Dana", :director), invited("Eve", :director))
  dana.send(Server.people.set_disabled(id_of(dana, "director"), true))
  Office { dana, dana_id, eve, eve_id }
}

fn Office.role_of(self, name: Str) -> Role? {
  @dana.send(Server.people.list()).first_where(it => it.name == name)?.role
}

test "a removed director's spare invitation lets her back in only as a singer" {
  set_time_limit(120s)
  play(() => {
    (office, is_disabled, is_restarted) = (Office(), each(true, false), each(false, true))
    link = send_invitation(office.eve, "Spare", :director)
    office.dana.send(
      if is_disabled {
        Server.people.set_disabled(office.eve_id, true)
      } else {
        Server.people.set_role(office.eve_id, :arranger)
      }
    )

    if is_restarted {
      kill()
      start([])
    }

    spare = accept(link)
    expect spare.send(Server.account.me()).role is :singer
    for call in [
      Server.people.set_disabled(office.dana_id, true),
      Server.people.set_role(link.id, :director),
    ] {
      expect spare.send(call) fails e and e.kind is :forbidden
    }

    expect spare.send(Server.people.list()) fails e and e.kind is :forbidden
    office.dana.send(Server.people.set_disabled(office.eve_id, false))
    expect office.role_of("Spare") == Role.singer
  })
}

test "a director isn't removed without her invitations, even if the server crashes" {
  set_time_limit(120s)
  play(() => {
    office = Office()
    _ = send_invitation(office.eve, "Spare", :director)
    _ = simulate(() => office.dana.post_call(Server.people.set_role(office.eve_id, :singer)))
    expect office.role_of("Spare") == office.role_of("Eve")
  })
}

test "a director's invitation outlasts changes that remove no director who can sign in" {
  play(() => {
    (_, ari_id) = invited("Ari", :arranger)
    office = Office()
    dot = send_invitation(office.dana, "Dot", :director)
    _ = send_invitation(office.eve, "Spare", :director)
    for call in [
      Server.people.set_disabled(ari_id, true),
      Server.people.set_role(dot.id, :singer),
      Server.people.withdraw(dot.id),
    ] {
      office.dana.send(call)
      expect office.role_of("Spare") == Role.director
    }

    expect office.dana.send(Server.people.set_role(office.dana_id, :singer)) fails e
      and e.kind is :forbidden
    expect office.role_of("Spare") == Role.director
  })
}

// ## The question that People asks

test "People names the invitations that will change, and the directors who remain" with test_tabs {
  set_time_limit(120s)
  play(() => {
    office = Office()
    ari = send_invitation(office.eve, "Ari", :arranger)
    dot = send_invitation(office.dana, "Dot", :director)
    _ = accept(send_invitation(office.dana, "Fay", :director))
    song_id = office.dana.send(Server.songs.add(shenandoah()))
    for (id, part) in [(office.eve_id, soprano), (ari.id, alto), (dot.id, bass)] {
      office.dana.send(Server.casting.place(song_id, id, Seen.of(none), part))
    }

    everyone = office.dana.send(Server.people.list())
    song = office.dana.send(Server.book.song(song_id))
    tab = office.dana.open_tab("/people")
    for label in ["Change eve@example.com", "Make singer"] { tab.click(label) }
    expect tab.texts(css("dialog :is(h2, p)")) == [
      "Change Eve's role to singer?",
      "Each of these invitations will become a singer's: Dot (dot@example.com) "
        + "These directors will remain: Dana (dana@example.com) Fay (fay@example.com)",
    ]
    tab.click("Cancel")
    expect office.dana.send(Server.people.list()) == everyone

    for label in ["Change eve@example.com", "Make singer", "Change role"] { tab.click(label) }
    expect ["Eve", "Dot", "Ari", "Fay"].filter_map(name => office.role_of(name))
      == [Role.singer, Role.singer, Role.arranger, Role.director]

    // with its cast, and this year's list
    expect office.dana.send(Server.book.song(song_id)) == song

    for label in ["Change dot@example.com", "Make director"] { tab.click(label) }
    expect accept(dot).send(Server.account.me()).role is :director
  })
}

test "People speaks of the directors only when one who can sign in is removed" with test_tabs {
  play(() => {
    office = Office()
    tab = office.dana.open_tab("/people")
    signed_out = "They'll be signed out and taken off all their parts, and can't sign in again."
    for label in ["Change eve@example.com", "Disable account"] { tab.click(label) }
    expect tab.texts(css("dialog p")) == [
      "{signed_out} No director's invitation is waiting. "
        + "These directors will remain: Dana (dana@example.com)",
    ]
    tab.click("Disable")
    for label in ["Change eve@example.com", "Make arranger"] { tab.click(label) }
    expect office.role_of("Eve") == Role.arranger

    for label in ["Change eve@example.com", "Enable account"] { tab.click(label) }
    for label in ["Change eve@example.com", "Disable account"] { tab.click(label) }
    expect tab.texts(css("dialog p")) == [signed_out]
  })
}

test "a spare that's accepted while the question is open doesn't go unnoticed" with test_tabs {
  set_time_limit(120s)
  play(() => {
    office = Office()
    (item, answer) = each(("Disable account", "Disable"), ("Make singer", "Change role"))
    spare = send_invitation(office.eve, "Spare", :director)
    tab = office.dana.open_tab("/people")
    for label in ["Change eve@example.com", item] { tab.click(label) }
    _ = accept(spare)
    wait(each(0s, 15s))  // which is long enough for the list behind the question to follow
    tab.click(answer)
    expect tab.has_text(css("body"), "The directors have just changed, so nothing was done.")
    expect office.eve.send(Server.account.me()).role is :director

    for label in ["Change eve@example.com", item] { tab.click(label) }
    expect tab.texts(css("dialog p"))[0].cut_text("will remain: ").1
      == "Dana (dana@example.com) Spare (spare@example.com)"
  })
}

// ## Any run of changes to the accounts, by any director

type Step = invite(Role) | accept | give(Role) | disable | enable | withdraw

// Directors have to be made as often as they're removed.
const steps: List<Step> = [
  :invite(:director), :invite(:director), :invite(:director), :invite(:arranger), :invite(:singer),
  :give(:director), :give(:director), :give(:director), :give(:arranger), :give(:singer),
  :accept, :disable, :disable, :enable, :enable, :withdraw,
]

data Account { id: Text, role: Role, is_invited: Bool = false, is_disabled: Bool = false }

fn Account.directs(self) -> Bool { @role is :director and not @is_invited and not @is_disabled }

// What the accounts should be, by name, and the link that each was last sent.
type Accounts { by_name: Map<Text, Account>, links: Map<Text, Link> = Map(), handovers: Int = 0 }

fn Accounts.directors(self) -> List<Text> { @by_name.filter((_, it) => it.directs()).keys() }

// Takes the step on the server and here, if it can apply to `name`.
fn Accounts.take_step(edit self, director: TestClient, step: Step, name: Str) {
  if step is :invite(role) {
    if @by_name.get(name) is some(known) and (known.is_disabled or not known.is_invited) { return }
    @links[name] = send_invitation(director, name, role)
    @by_name[name] = Account { id: @links[name].id, role, is_invited: true }
    return
  }

  if not @by_name.has(name) { return }
  edit account = @by_name[name]
  match step {
    :accept if account.is_invited and not account.is_disabled => {
      link = @links.get(name) else return
      expect accept(link).send(Server.account.me()).role == account.role
      account.is_invited = false
    }
    :give(role) => {
      director.send(Server.people.set_role(account.id, role))
      account.role = role
    }
    :disable | :enable => {
      director.send(Server.people.set_disabled(account.id, step is :disable))
      account.is_disabled = step is :disable
      if account.is_disabled { _ = @links.swap_remove(name) }
    }
    :withdraw if account.is_invited => {
      director.send(Server.people.withdraw(account.id))
      _ = @by_name.swap_remove(name)
    }
    else => {}
  }
}

// The rule goes by who is left afterwards, and not by which call was made.
fn Accounts.hand_over(edit self, directors_before: [Text]) {
  if directors_before.all(name => @directors().has(name)) { return }
  for _, edit account in @by_name {
    if account.is_invited and account.role is :director {
      account.role = :singer
      @handovers += 1
    }
  }
}

// Returns how many invitations became a singer's.
fn play_steps(seed: Int, count: Int) -> Int {
  first = Account { id: id_of(signed_in("director"), "director"), role: :director }
  var rng = random.new(seed)
  var accounts = Accounts { by_name: Map.of([first], it => ("Director", it)) }
  for turn in 0..count {
    directors = accounts.directors()
    actor = directors[rng.below(directors.size)]

    // New names keep coming, so that some invitations are always waiting.
    names = accounts.by_name.keys().filter(it => it != actor) + ["p{turn}", "q{turn}"]
    director = signed_in(actor)
    accounts.take_step(director, steps[rng.below(steps.size)], names[rng.below(names.size)])
    accounts.hand_over(directors)

    listed = director.send(Server.people.list())
    expect Map.of(listed, it => (it.name, as_account(it))) == accounts.by_name
  }

  accounts.handovers
}

fn as_account(person: Person) -> Account {
  Person { id, role, is_invited, is_disabled, .. } = person
  Account { id, role, is_invited, is_disabled }
}

test "waiting directors become singers just when a director who can sign in is lost" {
  set_time_limit(5m)
  play(() => { expect play_steps(1, 300) >= 10 })
}

test "the roles are right through any short run of changes to the accounts" (seed: u32) {
  set_time_limit(5m)
  play(() => { _ = play_steps(seed, 40) })
}
