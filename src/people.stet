// What managers and admins do to other people's accounts. Each can change those of a lower rank,
// and admins can also demote or disable each other. Nobody can change their own, so an admin is
// always left.
//
// Nothing here sets a password or an address, since whoever can do that can sign in as anyone, and
// read what's private to them. People choose their own passwords, by a link that's mailed to them.
import calls
import server/backend { After, Now, Staff, Tx }
import server/members
import server/password_reset
import ./account
import ./account { UserName }
import ./account_mail
import ./grace
import ./household { HouseholdKey }
import ./roles
import ./roles { Role }
import ./state { database, State }

// If the role went to whoever joined first, a stranger could take over a new server. If no admin
// can sign in, a new ADMIN_EMAIL adds another, who can then disable the old ones.
pub fn add_first_admin() {
  members.add_admin_from_env_with(
    "ADMIN_EMAIL",
    "ADMIN_PASSWORD",
    database,
    Role.admin.rank(),
    (draft, admin) => { draft.state.names.insert(admin.id, "Admin") },
  )
}

pub data Person {
  key id: Text,
  name: Text,
  email: Text,
  role: Role,
  is_invited: Bool,
  is_disabled: Bool,
  may_change: Bool,
}

export query list(staff: Staff) -> List<Person> {
  database.members().list().items.map(member => Person {
    id: member.id,
    name: account.name_of(database.state(), member.id),
    email: member.name,
    role: roles.with_rank(member.role),
    is_invited: member.invited,
    is_disabled: member.disabled,
    may_change: member.role < staff.role
      or (member.role == staff.role and staff.role >= Role.admin.rank() and member.id != staff.id),
  })
}

// Adds a member, and mails them a link. Until they've used it, inviting them again sends a new one.
// Checking the mail settings needs a port, which a transaction can't use. So this returns `After`,
// and Invitation's `save` is the transaction.
export mutation invite(_: Staff, name: UserName, email: Text, role: Role) -> After<Invitation, ()> {
  account_mail.check_can_send()
  After(Invitation { name, email, role })
}

data Invitation { name: UserName, email: Text, role: Role }

Invitation is backend.Change {
  fn save(self, staff: Staff, edit db: State, edit tx: Tx) {
    if @role is not :resident { roles.check_at_least(staff.role, :admin) }
    member = password_reset.invite(edit tx, @email, members.as_staff(staff), database)
    members.set_role(edit tx, member.id, @role.rank(), members.as_staff(staff), database)
    db.names.put(member.id, @name)
  }
}

// Removes someone who hasn't accepted, which ends their link and frees their address.
export mutation withdraw(staff: Staff, edit db: State, edit tx: Tx, id: Text) {
  members.withdraw_invitation(edit tx, id, members.as_staff(staff), database)
  db.names.remove(id)
}

export mutation set_role(staff: Staff, edit db: State, edit tx: Tx, id: Text, role: Role) {
  roles.check_at_least(staff.role, :admin)
  if role is not :resident and has_vote_under_way(db, id) {
    fail calls.invalid(
      "They're in a household that's voting, which an office account can't be. Invite them at another address."
    )
  }

  members.set_role(edit tx, id, role.rank(), members.as_staff(staff), database)
}

// This counts a household that they're only waiting to be let into.
fn has_vote_under_way(db: State, person_id: Str) -> Bool {
  db.memberships.all().under(person_id).keys().any(key => db.votes.get(key.1)?.outcome is none)
}

// The households that someone could rank for now. `voting_in` warns the office by this list, and
// `set_disabled` acts on it.
//
// The proofs in privacy.stet have to look inside it. They can't if it has claims, so those are on
// `voting_households`, and nor can they follow a `filter` that reads `db`.
fn voting_homes(db: State, person_id: Str, now: Moment) -> List<HouseholdKey> {
  found = db.memberships.all().under(person_id).keys().map(((_, vote_id)) => {
    if (try db.votes.get(vote_id)).takes_rankings(now) {
      db.home_of(person_id, vote_id)
    } else {
      none
    }
  })

  found.filter_map(home => home)
}

// The buildings whose votes would wait if this person were disabled or restored now.
export query voting_in(_: Staff, now: Now, db: State, id: Text) -> List<Text> {
  voting_homes(db, id, now).map(((vote_id, _)) => {
    Text(db.votes.get(vote_id)?.details.building else panic("a household's vote exists"))
  })
}

// For someone who has left. They're signed out and can't sign in, and their rows stay. That can
// keep a household from ranking, so it goes on the record, and they're given time.
export mutation set_disabled(
  staff: Staff,
  edit db: State,
  edit tx: Tx,
  id: Text,
  is_disabled: Bool,
) {
  // Each vote that they could rank in gets an entry, with their household's name and the time.
  claim if succeeds and ((old tx).members.get(id)?.disabled == true) != is_disabled {
    every vote_id: Text {
      if db.home_of(id, vote_id) is some(home)
          and db.households.row(home) is some(household)
          and db.votes.row(vote_id) is some(vote)
          and vote.takes_rankings(tx.now) {
        has_new_entry(db, old db, vote_id, household.name, is_disabled, tx.now)
      }
    }
  }

  was_disabled = tx.members.get(id)?.disabled == true
  if is_disabled {
    members.disable(edit tx, id, members.as_staff(staff), database)
  } else {
    members.enable(edit tx, id, members.as_staff(staff), database)
  }

  if is_disabled == was_disabled { return }
  homes = voting_households(db, id, tx.now)
  for done, (vote_id, name) in homes {
    invariant every key: (Text, Text) {
      (old db).record.row(key) is none or db.record.row(key) == (old db).record.row(key)
    }

    invariant grace.has_given_time(db, old db, tx.now)
    invariant every at in 0..done {
      has_new_entry(db, old db, homes[at].0, homes[at].1, is_disabled, tx.now)
    }

    db.put_on_record(edit tx, vote_id, if is_disabled { :disabled(name) } else { :enabled(name) })
    grace.begin(edit db, edit tx, vote_id)
  }
}

spec fn has_new_entry(
  db: State,
  was: State,
  vote_id: Str,
  name: Str,
  is_disabled: Bool,
  now: Moment,
) -> Bool {
  any entry_id: Text {
    was.record.row((vote_id, entry_id)) is none
      and db.record.row((vote_id, entry_id)) is some(entry)
      and entry.at == now
      and match entry.deed {
        :disabled(named) => is_disabled and named == name
        :enabled(named) => not is_disabled and named == name
        else => false
      }
  }
}

// The vote's id and the household's name, for each of `voting_homes`.
fn voting_households(db: State, person_id: Str, now: Moment) -> List<(Text, Text)> {
  claim every vote_id: Text {
    if db.home_of(person_id, vote_id) is some(home)
        and db.households.row(home) is some(household)
        and db.votes.row(vote_id) is some(vote)
        and vote.takes_rankings(now) {
      result.any(found => found.0 == vote_id and found.1 == household.name)
    }
  }

  claim every found in result {
    db.votes.row(found.0) is some(vote) and vote.takes_rankings(now)
  }

  homes = voting_homes(db, person_id, now)

  // This step saves the prover a long search.
  prove every vote_id: Text {
    if db.home_of(person_id, vote_id) is some(home)
        and db.votes.row(vote_id) is some(vote)
        and vote.takes_rankings(now) {
      db.memberships.all().under(person_id).keys().has((person_id, vote_id)) and homes.has(home)
    }
  }

  homes.filter_map(home => (home.0, (try db.households.get(home)).name))
}
