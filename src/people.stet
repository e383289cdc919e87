// What the keeper does to other people's accounts. Keepers can demote or disable each other, but
// nobody can change their own account, so a keeper is always left.
//
// Nothing here sets a password, or the address of someone who has accepted, since whoever can do
// that can sign in as them. People choose their own passwords, by a link that's mailed to them.
import calls
import fields
import server/backend { After, Staff, Tx }
import server/members
import server/password_reset
import ./account
import ./account_mail
import ./names
import ./profile { Profile, UserName }
import ./references
import ./roles { Role }
import ./standard_species
import ./state { State, database }
import ./swap

// If the role went to whoever joined first, a stranger could take over a new server. If no keeper
// can sign in, a new ADMIN_EMAIL adds another, who can then disable the old ones.
pub fn add_first_keeper() {
  members.add_admin_from_env_with(
    "ADMIN_EMAIL",
    "ADMIN_PASSWORD",
    database,
    Role.keeper.rank(),
    (draft, keeper) => {
      // The library promises this, but a proof can't see that.
      if not roles.is_keeper(draft.tx.role) { panic("this change is the new keeper's own") }

      account.add_profile(edit draft.state, keeper.id, "Awards Keeper")
      if draft.state.catalog.size() == 0 { standard_species.add_all(edit draft.state) }
    },
  )
}

pub data Person {
  key id: Text,
  name: Text,
  email: Text,
  role: Role,
  is_invited: Bool,
  is_disabled: Bool,
  may_change: Bool,
}

pub Person is fields.Fields

export query list(staff: Staff) -> List<Person> {
  // An invitation that's withdrawn between these two reads has no profile, and is left out.
  accounts = database.members().list().items
  db = database.state()
  accounts.filter_map(member => Person {
    id: member.id,
    name: (try db.profiles.get(member.id)).name,
    email: member.name,
    role: roles.with_rank(member.role),
    is_invited: member.invited,
    is_disabled: member.disabled,
    may_change: member.id != staff.id,
  })
}

// Adds a member, and mails them a link. Until they've used it, inviting them again sends a new one.
// Checking the mail settings needs a port, which a transaction can't use. So this returns `After`,
// and Invitation's `save` is the transaction.
export mutation invite(_: Staff, name: UserName, email: Text, role: Role) -> After<Invitation, ()> {
  account_mail.check_can_send()
  After(Invitation { name, email, role })
}

data Invitation { name: UserName, email: Text, role: Role }

Invitation is backend.Change {
  fn save(self, staff: Staff, edit db: State, edit tx: Tx) {
    member = password_reset.invite(edit tx, @email, members.as_staff(staff), database)
    members.set_role(edit tx, member.id, @role.rank(), members.as_staff(staff), database)

    // An invitee may already have bonuses, which mustn't pass to someone who shares their address.
    if db.profiles.get(member.id) is some(invitee)
        and names.key_of(invitee.name) != names.key_of(@name) {
      fail calls.invalid(
        "That address has already been invited, as {invitee.name}.",
        field: "email",
      )
    }

    account.check_name_is_free(db, member.id, @name)
    db.profiles.put(member.id, Profile { name: @name })
    set_has_left(edit db, member.id, member.disabled)
  }
}

// Moves an invitation to another address, mails a link there, and ends every earlier link. The
// invitee keeps their account's id, and so all that the board says of them.
export mutation correct_address(_: Staff, id: Text, email: Text) -> After<Correction, ()> {
  account_mail.check_can_send()
  After(Correction { id, email })
}

data Correction { id: Text, email: Text }

Correction is backend.Change {
  fn save(self, staff: Staff, edit db: State, edit tx: Tx) {
    claim identical(db, old db)  // so nobody's points change

    move_invitation(edit tx, staff, @id, @email)
  }
}

fn move_invitation(edit tx: Tx, staff: Staff, id: Text, email: Text) {
  // No account that has been accepted is ever handed to another address.
  claim before members.set_name(_, moved_id, _, _, _) {
    (old tx).members.get(moved_id) is some(moved) and moved.invited and not moved.disabled
  }

  invitee = tx.members.get(id) else fail calls.not_found("That invitation has been withdrawn.")
  if not invitee.invited {
    fail calls.invalid("They've already accepted, so their address can't be changed.")
  }

  if invitee.disabled {
    fail calls.invalid("Their account is disabled. Enable it first.")
  }

  // A keeper's permission covers another keeper only once they're demoted. This is all one change,
  // so nobody sees them without their role.
  permission = members.as_staff(staff)
  members.set_role(edit tx, id, Role.member.rank(), permission, database)
  members.set_name(edit tx, id, email, permission, database)
  password_reset.queue_code(edit tx, id, database)
  members.set_role(edit tx, id, invitee.role, permission, database)
}

// Removes someone who hasn't accepted, which ends their link and frees their address.
export mutation withdraw(staff: Staff, edit db: State, edit tx: Tx, id: Text) {
  members.withdraw_invitation(edit tx, id, members.as_staff(staff), database)

  // They've never signed in, so a row can only name them as a supplier.
  if references.is_named(db, id) {
    fail calls.invalid("Someone has named them as a supplier. Disable their account instead.")
  }

  db.profiles.remove(id)
}

export mutation set_role(staff: Staff, edit _db: State, edit tx: Tx, id: Text, role: Role) {
  members.set_role(edit tx, id, role.rank(), members.as_staff(staff), database)
}

// For someone who has left. They're signed out and can't sign in, and their rows stay.
export mutation set_disabled(
  staff: Staff,
  edit db: State,
  edit tx: Tx,
  id: Text,
  is_disabled: Bool,
) {
  // Away from the swap table only this one flag changes, so nobody's points do.
  claim identical(db, State { ..old db, profiles: db.profiles, offers: db.offers })
  claim db.profiles.differs_only_at(old db.profiles, id)
  claim if succeeds and (old db).profiles.row(id) is some(was) {
    db.profiles.row(id) == Profile { ..was, has_left: is_disabled }
  }

  claim if is_disabled and succeeds {
    every offer_id: Text {
      swap.is_sent_away((old db).offers.row(offer_id), db.offers.row(offer_id), id)
    }
  } else {
    identical(db.offers, old db.offers)
  }

  if is_disabled {
    members.disable(edit tx, id, members.as_staff(staff), database)
  } else {
    members.enable(edit tx, id, members.as_staff(staff), database)
  }

  set_has_left(edit db, id, is_disabled)
}

// A leaver can't have an open offer or a waiting request, so those go when the mark is set.
fn set_has_left(edit db: State, id: Text, has_left: Bool) {
  _ = db.profiles.update(id, profile => { profile.has_left = has_left })
  if has_left { swap.send_away(edit db, id) }
}
