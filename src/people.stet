// What a trainer does to other people's accounts. Trainers can also demote or disable each other.
// Nobody can change their own account, so a trainer is always left.
//
// Nothing here sets a password or an address, since whoever can do that can sign in as anyone, and
// read what's private to them. People choose their own passwords, by a link that's mailed to them.
import calls
import fields
import server/backend { After, Staff, Tx }
import server/members
import server/password_reset
import ../share/typed { Typed }
import ./account
import ./account { UserName }
import ./account_mail
import ./roles
import ./roles { Role }
import ./state { database, State }

// If the role went to whoever joined first, a stranger could take over a new server. If no trainer
// can sign in, a new ADMIN_EMAIL adds another, who can then disable the old ones.
pub fn add_first_trainer() {
  members.add_admin_from_env_with(
    "ADMIN_EMAIL",
    "ADMIN_PASSWORD",
    database,
    Role.trainer.rank(),
    (draft, trainer) => { draft.state.names.insert(trainer.id, "Trainer") },
  )
}

pub data Person {
  key id: Text,
  name: Typed,
  email: Typed,
  role: Role,
  is_invited: Bool,
  is_disabled: Bool,
  may_change: Bool,
}

pub Person is fields.Fields

export query list(staff: Staff) -> List<Person> {
  database.members().list().items.map(member => Person {
    id: member.id,
    name: account.name_of(database.state(), member.id),
    email: Typed(member.name),
    role: roles.with_rank(member.role),
    is_invited: member.invited,
    is_disabled: member.disabled,
    may_change: member.id != staff.id,
  })
}

// A query that reads packs can't read accounts too, so the trainer's page puts the two together.
export query disabled_ids(_: Staff) -> List<Text> {
  database.members().list().items.filter(member => member.disabled).map(member => member.id)
}

// Adds a client, and mails them a link. Until they've used it, inviting them again under the same
// name sends a new one. Checking the mail settings needs a port, which a transaction can't use. So
// this returns `After`, and Invitation's `save` is the transaction.
export mutation invite(_: Staff, name: UserName, email: Text) -> After<Invitation, ()> {
  account_mail.check_can_send()
  After(Invitation { name, email })
}

data Invitation { name: UserName, email: Text }

Invitation is backend.Change {
  fn save(self, staff: Staff, edit db: State, edit tx: Tx) {
    check_address_is_theirs(db, tx, self)
    member = password_reset.invite(edit tx, @email, members.as_staff(staff), database)
    if not db.names.has(member.id) { db.names.insert(member.id, @name) }
  }
}

// An address is one account, so someone else who is invited there would get its packs.
fn check_address_is_theirs(db: State, tx: Tx, invitation: Invitation) {
  holder = tx.members.by_name(invitation.email) else return
  name = account.name_of(db, holder.id)
  if holder.invited and Str(name) != invitation.name {
    fail calls.invalid(
      "That address is already invited as “{name}”. Someone else needs an address of their own.",
      field: "email",
    )
  }
}

// Removes someone who hasn't accepted, which ends their link and frees their address.
export mutation withdraw(staff: Staff, edit db: State, edit tx: Tx, id: Text) {
  if db.packs.count_by(it => it.client, id) > 0 {
    fail calls.invalid("They have a pack on record, so disable their account instead.")
  }

  members.withdraw_invitation(edit tx, id, members.as_staff(staff), database)
  db.names.remove(id)
  db.enabled_at.remove(id)
}

export mutation set_role(staff: Staff, edit _db: State, edit tx: Tx, id: Text, role: Role) {
  members.set_role(edit tx, id, role.rank(), members.as_staff(staff), database)
}

// For someone who has left. They're signed out and can't sign in, and their rows stay.
export mutation set_disabled(
  staff: Staff,
  edit db: State,
  edit tx: Tx,
  id: Text,
  is_disabled: Bool,
) {
  // Enabling starts a client's 72 hours afresh, but not if they were enabled already.
  claim fails
    or if not is_disabled and (old tx).members.get(id)?.disabled == true {
      db.enabled_at.row(id) == some(old tx.now)
    } else {
      db.enabled_at.row(id) == (old db).enabled_at.row(id)
    }

  if is_disabled {
    members.disable(edit tx, id, members.as_staff(staff), database)
  } else {
    if account.is_disabled(tx, id) { db.enabled_at.put(id, tx.now) }
    members.enable(edit tx, id, members.as_staff(staff), database)
  }
}
