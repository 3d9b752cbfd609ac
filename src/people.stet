// What managers do to other people's accounts. They can demote or disable each other, but not
// themselves, so a manager is always left.
//
// Nothing here sets a password or an address, since whoever can do that can sign in as anyone, and
// read what's private to them. People choose their own passwords, by a link that's mailed to them.
import calls
import fields
import text_search
import extra/data_table { Query, ServerPage }
import server/backend { After, Staff, Tx }
import server/members
import server/password_reset
import ../share/entry_id { EntryId }
import ./account
import ./account { UserName }
import ./account_mail
import ./roles { Role }
import ./stands
import ./state { database, State }

// If the role went to whoever joined first, a stranger could take over a new server. If no manager
// can sign in, a new ADMIN_EMAIL adds another, who can then disable the old ones.
pub fn add_first_manager() {
  members.add_admin_from_env_with(
    "ADMIN_EMAIL",
    "ADMIN_PASSWORD",
    database,
    Role.manager.rank(),
    (draft, manager) => { draft.state.names.insert(manager.id, "Manager") },
  )
}

pub data Person {
  key id: Text,
  name: Text,
  email: Text,
  role: Role,
  stand_id: Text?,
  job: Text,
  is_invited: Bool,
  is_disabled: Bool,
  is_me: Bool,
}

pub Person is fields.Fields

// Every fan has an account, so this sends a page at a time.
export query list(staff: Staff, query: Query) -> ServerPage<Person> {
  words = query.search_words()
  var found = database.members().list().items.map(member => person(database.state(), member, staff))
  found.retain(it => words.all(word => text_search.contains("{it.name} {it.email} {it.job}", word)))
  found.sort_by(it => text_search.fold(it.name))
  order = query.order("job")
  if order.field == "job" {
    found.sort_by(it => (it.role is :member, it.stand_id is none, it.job[..]))
  }

  if order.is_descending { found.reverse() }
  query.page_of(found)
}

fn person(db: State, member: members.Member, staff: Staff) -> Person {
  (role, stand_id) = (roles.with_rank(member.role), db.postings.get(member.id))
  Person {
    id: member.id,
    name: account.name_of(db, member.id),
    email: member.name,
    role,
    stand_id,
    job: job_title(role, db.stands.get(stand_id else "")?.name),
    is_invited: member.invited,
    is_disabled: member.disabled,
    is_me: member.id == staff.id,
  }
}

fn job_title(role: Role, stand_name: Text?) -> Text {
  match (role, stand_name) {
    (:manager, some(name)) => "Manager, at {name}"
    (:manager, none) => "Manager"
    (:member, some(name)) => "Worker at {name}"
    (:member, none) => "Fan"
  }
}

// Makes someone a worker at one stand, or at none.
export mutation post(
  _: Staff,
  edit db: State,
  edit tx: Tx,
  id: Text,
  stand_id: Text?,
  _entry_id: EntryId = "",
) {
  member = tx.members.get(id) else fail calls.not_found("That account has been removed.")
  if member.disabled and stand_id is not none { fail calls.invalid("Enable their account first.") }
  set_posting(edit db, id, stand_id)
}

fn set_posting(edit db: State, id: Str, stand_id: Text?) {
  chosen = stand_id else return db.postings.remove(id)
  _ = stands.find(db, chosen)
  db.postings.put(id, chosen)
}

// Adds a member, and mails them a link. Until they've used it, inviting them again sends a new one.
// Checking the mail settings needs a port, which a transaction can't use. So this returns `After`,
// and Invitation's `save` is the transaction.
export mutation invite(
  _: Staff,
  name: UserName,
  email: Text,
  role: Role,
  stand_id: Text? = none,
  _entry_id: EntryId = "",
) -> After<Invitation, ()> {
  account_mail.check_can_send()
  After(Invitation { name, email, role, stand_id })
}

data Invitation { name: UserName, email: Text, role: Role, stand_id: Text? }

Invitation is backend.Change {
  fn save(self, staff: Staff, edit db: State, edit tx: Tx) {
    member = password_reset.invite(edit tx, @email, members.as_staff(staff), database)
    members.set_role(edit tx, member.id, @role.rank(), members.as_staff(staff), database)
    db.names.put(member.id, @name)
    set_posting(edit db, member.id, @stand_id)
  }
}

// Removes someone who hasn't accepted, which ends their link and frees their address.
export mutation withdraw(staff: Staff, edit db: State, edit tx: Tx, id: Text) {
  members.withdraw_invitation(edit tx, id, members.as_staff(staff), database)
  db.names.remove(id)
  db.postings.remove(id)
}

export mutation set_role(
  staff: Staff,
  edit _db: State,
  edit tx: Tx,
  id: Text,
  role: Role,
  _entry_id: EntryId = "",
) {
  members.set_role(edit tx, id, role.rank(), members.as_staff(staff), database)
}

// For someone who has left. They're signed out and taken off their stand, and their orders stay.
export mutation set_disabled(
  staff: Staff,
  edit db: State,
  edit tx: Tx,
  id: Text,
  is_disabled: Bool,
  _entry_id: EntryId = "",
) {
  if is_disabled {
    members.disable(edit tx, id, members.as_staff(staff), database)
    db.postings.remove(id)
  } else {
    members.enable(edit tx, id, members.as_staff(staff), database)
  }
}
