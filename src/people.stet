// What editors and admins do to other people's accounts. Each can change those of a lower rank, and
// admins can also demote or disable each other. Nobody can change their own, so an admin is always
// left.
//
// Nothing here sets a password or an address, since whoever can do that can sign in as anyone, and
// read what's private to them. People choose their own passwords, by a link that's mailed to them.
import calls
import unicode
import server/backend { After, Staff, Tx }
import server/members
import server/password_reset
import server/private_rows { Private }
import ../share/permission { Use }
import ./access
import ./account_mail
import ./meaning { has_no_log, keeps_the_log, saved_name, standing }
import ./roles { Role }
import ./state { database, Profile, State, UserName }

// If the role went to whoever joined first, a stranger could take over a new server. If no admin
// can sign in, a new ADMIN_EMAIL adds another, who can then disable the old ones.
pub fn add_first_admin() {
  members.add_admin_from_env_with(
    "ADMIN_EMAIL",
    "ADMIN_PASSWORD",
    database,
    Role.admin.rank(),
    (draft, admin) => {
      profile = Profile { name: "Admin", email: admin.name }
      draft.state.profiles.insert(admin.id, Private(admin.id, profile))
    },
  )
}

pub data Person {
  key id: Text,
  name: Text,
  email: Text,
  role: Role,
  is_invited: Bool,
  is_disabled: Bool,
  may_change: Bool,
}

export query list(staff: Staff) -> List<Person> {
  profiles = access.profiles(database.state(), staff)
  database.members().list().items.map(member => Person {
    id: member.id,
    name: profiles.get(member.id)?.name else "",
    email: member.name,
    role: roles.with_rank(member.role),
    is_invited: member.invited,
    is_disabled: member.disabled,
    may_change: member.role < staff.role
      or (member.role == staff.role and staff.role >= Role.admin.rank() and member.id != staff.id),
  })
}

// Adds a member, and mails them a link. Until they've used it, inviting them again sends a new one.
// Checking the mail settings needs a port, which a transaction can't use. So this returns `After`,
// and Invitation's `save` is the transaction.
export mutation invite(_: Staff, name: UserName, email: Text, role: Role) -> After<Invitation, ()> {
  account_mail.check_can_send()
  After(Invitation { name, email, role })
}

data Invitation { name: UserName, email: Text, role: Role }

Invitation is backend.Change {
  fn save(self, staff: Staff, edit db: State, edit tx: Tx) {
    if @role is not :performer { roles.check_at_least(staff.role, :admin) }
    member = password_reset.invite(edit tx, @email, members.as_staff(staff), database)
    members.set_role(edit tx, member.id, @role.rank(), members.as_staff(staff), database)
    if db.profiles.has(member.id) {
      check_is_same_person(access.profile(db, staff, member.id), @name)
    } else {
      db.profiles.insert(member.id, Private(member.id, Profile { name: @name, email: member.name }))
    }
  }
}

// Housemates who shared an account would be answering for each other.
fn check_is_same_person(invited: Profile, name: Str) {
  if unicode.name_key(name) != unicode.name_key(invited.name) {
    fail calls.invalid(
      "“{invited.name}” has been invited at that address, and each person needs their own. If that was a mistake, withdraw the invitation under “Accounts and roles”.",
      field: "email",
    )
  }
}

// Removes someone who hasn't accepted, which ends their link and frees their address. If
// they're logged in a take they stay in the cast, untraced, so their frames still aren't cleared.
export mutation withdraw(staff: Staff, edit db: State, edit tx: Tx, id: Text) {
  claim keeps_the_log(old db, db)
  claim db.profiles.differs_only_at((old db).profiles, id)
  claim not db.profiles.has(id) or saved_name(db, id) == saved_name(old db, id)

  members.withdraw_invitation(edit tx, id, members.as_staff(staff), database)
  if db.is_logged(id) {
    db.profiles.put(id, Private(id, Profile { ..access.profile(db, staff, id), email: none }))
  } else {
    db.profiles.remove(id)
  }
}

export mutation set_role(staff: Staff, edit _db: State, edit tx: Tx, id: Text, role: Role) {
  roles.check_at_least(staff.role, :admin)
  members.set_role(edit tx, id, role.rank(), members.as_staff(staff), database)
}

// For someone who has left. They're signed out and can't sign in, and their rows stay.
export mutation set_disabled(
  staff: Staff,
  edit db: State,
  edit tx: Tx,
  id: Text,
  is_disabled: Bool,
) {
  claim if succeeds and is_disabled {
    every use: Use { standing(db, id, use) != :allowed }
  }

  claim if succeeds and is_disabled { has_no_log(db, id) }

  if is_disabled {
    lock_out(staff, db, edit tx, id)
  } else {
    members.enable(edit tx, id, members.as_staff(staff), database)
  }
}

// It disables first, so that someone who may not is told that. A failure undoes the whole change.
fn lock_out(staff: Staff, db: State, edit tx: Tx, id: Text) {
  // Locking someone out would otherwise be a way to make their yes permanent.
  claim if succeeds {
    every use: Use { standing(db, id, use) != :allowed }
  }

  // Or to keep them from seeing what has left their log.
  claim if succeeds { has_no_log(db, id) }

  claim before members.disable(_, disabled_id, _, _) { disabled_id == id }

  members.disable(edit tx, id, members.as_staff(staff), database)
  given = access.permission_of(db, staff, id)
  if Use.all.any(use => given.allows(use)) {
    fail calls.invalid(
      "They've allowed a use of their image, so they have to be able to sign in and take that back."
    )
  }

  if db.is_logged(id) {
    fail calls.invalid(
      "They're logged in a take, so they have to be able to sign in and see where."
    )
  }

  if not db.removals_of(id).is_empty() {
    fail calls.invalid(
      "Frames have been removed from their log, so they have to be able to sign in and see that."
    )
  }
}
