// What directors do to other people's accounts. They can demote or disable each other, but nobody
// can change their own account, so a director is always left.
//
// Nothing here sets a password or an address, since whoever can do that can sign in as anyone, and
// read what's private to them. People choose their own passwords, by a link that's mailed to them.
import calls { Seen }
import fields
import server/backend { After, Staff, Tx }
import server/members
import server/password_reset
import ./account
import ./account { UserName }
import ./account_mail
import ./naming
import ../share/roles
import ../share/roles { Role }
import ./roster
import ./state { database, State }

// If the role went to whoever joined first, a stranger could take over a new server. If no
// director can sign in, a new ADMIN_EMAIL adds another, who can then disable the old ones.
pub fn add_first_director() {
  members.add_admin_from_env_with(
    "ADMIN_EMAIL",
    "ADMIN_PASSWORD",
    database,
    Role.director.rank(),
    (draft, director) => name_director(edit draft.state, director.id),
  )
}

// Gives her the first free name of "Director", "Director 2" and so on.
fn name_director(edit db: State, id: Str) {
  var name: UserName = "Director", number = 1
  while not db.is_name_free(name, id) {
    number += 1
    name = "Director {number}"
  }

  db.names.insert(id, name)
}

pub data Person {
  key id: Text,
  name: Text,
  email: Text,
  role: Role,
  is_invited: Bool,
  is_disabled: Bool,
  is_active_director: Bool,
  may_change: Bool,
}

pub Person is fields.Fields

export query list(staff: Staff) -> List<Person> {
  (db, accounts) = state.with_accounts()
  accounts.map(member => person(staff, db, member))
}

fn person(staff: Staff, db: State, member: members.Member) -> Person {
  Person {
    id: member.id,
    name: account.name_of(db, member.id),
    email: member.name,
    role: roles.with_rank(member.role),
    is_invited: member.invited,
    is_disabled: member.disabled,
    is_active_director: is_active_director(member),
    may_change: member.id != staff.id,
  }
}

// Adds a member, and mails them a link. Until they've used it, inviting them again sends a new one.
// Checking the mail settings needs a port, which a transaction can't use. So this returns `After`,
// and Invitation's `save` is the transaction.
export mutation invite(_: Staff, name: UserName, email: Text, role: Role) -> After<Invitation, ()> {
  account_mail.check_can_send()
  After(Invitation { name, email, role })
}

data Invitation { name: UserName, email: Text, role: Role }

Invitation is backend.Change {
  fn save(self, staff: Staff, edit db: State, edit tx: Tx) {
    member = password_reset.invite(edit tx, @email, members.as_staff(staff), database)
    members.set_role(edit tx, member.id, @role.rank(), members.as_staff(staff), database)
    waiting = db.names.get(member.id)
    account.save_name(edit db, member.id, @name)

    // This comes second, so that another account's name is refused as that.
    if waiting is some(her_name) and naming.key(her_name) != naming.key(@name) {
      fail calls.invalid(
        "{her_name} is already invited at this address. Use another, or withdraw that invitation.",
        field: "email",
      )
    }

    db.roster.put(member.id, ())
  }
}

// Removes someone who hasn't accepted, which ends their link and frees their address.
export mutation withdraw(staff: Staff, edit db: State, edit tx: Tx, id: Text) {
  claim if succeeds { not db.roster.has(id) }

  members.withdraw_invitation(edit tx, id, members.as_staff(staff), database)
  roster.leave(edit db, id)
  db.names.remove(id)
}

// Everyone who had the role of director on the caller's screen, including the invited. It holds
// none for a caller who showed no list.
pub type SeenDirectors = Seen<List<Person>?>

export mutation set_role(
  staff: Staff,
  edit db: State,
  edit tx: Tx,
  id: Text,
  role: Role,
  // allow(unchecked-edit): the default holds nothing that could have changed.
  seen: SeenDirectors = Seen.of(none),
) {
  if role is not :director { prepare_to_remove(staff, db, edit tx, id, seen) }
  members.set_role(edit tx, id, role.rank(), members.as_staff(staff), database)
}

// For someone who has left. They're signed out and can't sign in, and give up their parts.
export mutation set_disabled(
  staff: Staff,
  edit db: State,
  edit tx: Tx,
  id: Text,
  is_disabled: Bool,
  // allow(unchecked-edit): the default holds nothing that could have changed.
  seen: SeenDirectors = Seen.of(none),
) {
  claim if succeeds and is_disabled { not db.roster.has(id) }

  if is_disabled {
    prepare_to_remove(staff, db, edit tx, id, seen)
    members.disable(edit tx, id, members.as_staff(staff), database)
    roster.leave(edit db, id)
  } else {
    members.enable(edit tx, id, members.as_staff(staff), database)
  }
}

// Call this before disabling or demoting anyone. If she's a director who can sign in, any waiting
// director's invitation may lead to an address of hers, so each becomes a singer's.
fn prepare_to_remove(staff: Staff, db: State, edit tx: Tx, id: Str, seen: SeenDirectors) {
  if not (tx.members.get(id) is some(leaver) and is_active_director(leaver)) { return }
  directors = tx.members.list().items.filter(it => it.role >= Role.director.rank())

  // Otherwise an invitation that's accepted while the question is open would stay a director's,
  // though the question said that it wouldn't.
  if seen.value is not none {
    seen.check_unchanged(
      directors.map(member => person(staff, db, member)),
      message: "The directors have just changed, so nothing was done. Look at them, and try again.",
    )
  }

  for member in directors {
    if member.invited {
      members.set_role(edit tx, member.id, Role.singer.rank(), members.as_staff(staff), database)
    }
  }
}

fn is_active_director(member: members.Member) -> Bool {
  member.role >= Role.director.rank() and not member.invited and not member.disabled
}
