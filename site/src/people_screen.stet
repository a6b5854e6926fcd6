// The directors' list of accounts. For anyone else the query is refused, and they get the error
// page.
import calls { Seen }
import icons { Icon }
import extra/data_table
import widgets/dialog
import widgets/menus { Menu, MenuItem }
import widgets/toasts
import ../../share/roles { Role }
import ../../src/people { Person, SeenDirectors }
import ./layout { Field, Shell }

view PeopleScreen() at "/people" in Shell {
  live everyone = await Server.people.list()
  live directors = @everyone.filter(it => it.role is :director)
  live columns = [
    data_table.column("name", "Name", cell_class: "wrap"),
    data_table.column("email", "Email", cell_class: "wrap"),
    data_table.column("role", "Role"),
    data_table.actions_column("Changes"),
  ]
  live table = data_table.table(@everyone, person => person.id, @columns, default_sort: "name")

  <title>"People"</title>
  <header>
    <hgroup>
      <h1>"People"</h1>
      <p>
        "Singers keep their own ranges, arrangers also write up songs, and directors also cast them."
      </p>
    </hgroup>
  </header>
  <InvitationForm/>
  <data_table.Table table={@table} label="People">
    view cell(person, field) {
      <PersonCell person={person} field={field} directors={@directors}/>
    }
  </data_table.Table>
  if @table.page_count > 1 { <data_table.Footer table={@table}/> }
}

view InvitationForm() {
  <form
    class="card"
    on.submit={
      await Server.people.invite(form)
      form.reset()
      toasts.show("The invitation is on its way.", kind: :success)
    }
  >
    <h2>"Invite someone"</h2>
    <div class="fields">
      <Field label="Their name" name="name" required autocomplete="off"/>
      <Field label="Their email" name="email" type="email" required autocomplete="off"/>
      <label>
        "Their role"
        <select name="role">
          for role in Role.all { <option value={role}>{role.label}</option> }
        </select>
      </label>
    </div>
    <p class="muted">"A director can demote or disable any other director, including you."</p>
    <button class="primary">"Invite"</button>
  </form>
}

view PersonCell(person: Person, field: Str, directors: List<Person>) {
  match field {
    "name" => <span class="row">
      <strong>{person.name}</strong>
      if person.is_invited { <span class="badge">"Invited"</span> }
      if person.is_disabled { <span class="badge warning">"Disabled"</span> }
    </span>
    "email" => "{person.email}"
    "role" => "{person.role.label}"
    else => if person.may_change { <AccountMenu person={person} directors={directors}/> }
  }
}

view AccountMenu(person: Person, directors: List<Person>) {
  // Take this before asking, since the list may change behind the question.
  fn seen_now() -> SeenDirectors {
    // allow(unchecked-edit): the question itself shows this list, however lately it has changed.
    Seen.of(some(directors))
  }

  fn give(role: Role) {
    seen = seen_now()
    if person.is_active_director {
      is_sure = await dialog.confirm(
        "Change {person.name}'s role to {role.name}?",
        detail: handover(person, directors),
        accept: "Change role",
        is_destructive: true,
      )
      if not is_sure { return }
    }

    await Server.people.set_role(person.id, role, seen)
  }

  fn disable() {
    seen = seen_now()
    var detail = "They'll be signed out and taken off all their parts, and can't sign in again."
    if person.is_active_director { detail += "\n\n{handover(person, directors)}" }
    is_sure = await dialog.confirm(
      "Disable {person.name}'s account?",
      detail: detail,
      accept: "Disable",
      is_destructive: true,
    )
    if is_sure { await Server.people.set_disabled(person.id, true, seen) }
  }

  fn withdraw() {
    is_sure = await dialog.confirm(
      "Withdraw {person.name}'s invitation?",
      detail: "Their link will stop working, and they'll be taken off all their parts.",
      accept: "Withdraw",
      is_destructive: true,
    )
    if is_sure { await Server.people.withdraw(person.id) }
  }

  <Menu class="ghost icon small" aria-label="Change {person.email}">
    view label() { <Icon name={icons.ellipsis}/> }
    for role in Role.all if role != person.role {
      <MenuItem on.click={await give(role)}>"Make {role.name}"</MenuItem>
    }
    if person.is_disabled {
      <MenuItem on.click={await Server.people.set_disabled(person.id, false)}>
        "Enable account"
      </MenuItem>
    } else if person.is_invited {
      <MenuItem on.click={await withdraw()}>"Withdraw invitation"</MenuItem>
    } else {
      <MenuItem on.click={await disable()}>"Disable account"</MenuItem>
    }
  </Menu>
}

// Says what removing a director does to the others.
fn handover(leaver: Person, directors: [Person]) -> Text {
  waiting = directors.filter(it => it.is_invited)
  remaining = directors.filter(it => it.is_active_director and it.id != leaver.id)
  invitations = if waiting.is_empty() {
    "No director's invitation is waiting."
  } else {
    "Each of these invitations will become a singer's:\n{listed(waiting)}"
  }

  "{invitations}\n\nThese directors will remain:\n{listed(remaining)}"
}

// With their addresses, since the leaver could have given her spare account any name.
fn listed(people: [Person]) -> Text { people.map(it => "{it.name} ({it.email})").join("\n") }
