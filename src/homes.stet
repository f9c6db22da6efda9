// How residents join their household, and let each other in.
import calls
import server/backend { Tx, User }
import ./access
import ./account
import ./codes
import ./household { HouseholdKey, Membership, max_people }
import ./state { State }

pub data Housemate { key id: Text, name: Text, email: Text, is_let_in: Bool }

// `housemates` leaves out the user.
pub data Home { name: Text, housemates: List<Housemate> }

// A household that the user is waiting to be let into.
pub data Request { key vote_id: Text, building: Text, household: Text }

// Returns the vote's id, or none if they have to wait to be let in.
export mutation join(_: User, edit db: State, edit tx: Tx, code: Text) -> Text? {
  // Nobody comes to a household without its code.
  claim every vote_id: Text {
    if (old db).memberships.row((tx.user_id, vote_id)) is none
        and db.memberships.row((tx.user_id, vote_id)) is some(newcomer) {
      db.households.row((vote_id, newcomer.household_id))?.code == codes.tidy(code)
    }
  }

  // They may have been given an office role since their request began, which `tx.role` doesn't
  // show.
  member = tx.members.get(tx.user_id) else panic("someone who is signed in has an account")
  key = access.household_with_code(db, max(tx.role, member.role), codes.tidy(code))
  (vote_id, household_id) = key
  if db.memberships.get((tx.user_id, vote_id)) is some(earlier) {
    if earlier.household_id != household_id {
      fail calls.invalid("You've already used another household's code for this vote.")
    }

    return if earlier.is_let_in { vote_id } else { none }
  }

  people = db.people_in(key)
  if people >= max_people {
    fail calls.invalid("That household has no room for more people.")
  }

  is_first = people == 0 and not db.rankings.has(key)
  membership = Membership { household_id, email: member.name, is_let_in: is_first }
  db.memberships.put((tx.user_id, vote_id), membership)

  if is_first { vote_id } else { none }
}

export query mine(user: User, db: State, id: Text) -> Home? {
  key = try access.own_home(db, user.id, user.role, id)
  everyone = db.memberships.all_with_key(it => it.household, key).to_list().map(row => {
    ((person_id, _), Membership { email, is_let_in, .. }) = row
    Housemate { id: person_id, name: account.name_of(db, person_id), email, is_let_in }
  })

  Home { name: name_of(db, key), housemates: everyone.filter(person => person.id != user.id) }
}

export query my_requests(user: User, db: State) -> List<Request> {
  waiting = db.memberships.all().under(user.id).to_list().filter(row => not row.1.is_let_in)
  waiting.map(row => {
    ((_, vote_id), membership) = row
    building = db.votes.get(vote_id)?.details.building else panic("a household's vote exists")
    Request { vote_id, building, household: name_of(db, (vote_id, membership.household_id)) }
  })
}

fn name_of(db: State, key: HouseholdKey) -> Text {
  db.households.get(key)?.name else panic("a member's household exists")
}

export mutation withdraw_request(_: User, edit db: State, edit tx: Tx, id: Text) {
  if db.home_of(tx.user_id, id) is not none { fail calls.invalid("You've already been let in.") }
  db.memberships.remove((tx.user_id, id))
}

export mutation let_in(_: User, edit db: State, edit tx: Tx, id: Text, person_id: Text) {
  membership = access.newcomer(db, tx, id, person_id)
  db.memberships.put((person_id, id), Membership { ..membership, is_let_in: true })
}

// Turns away someone who is waiting, or removes a housemate. Nobody can remove themselves, so a
// household with a ranking is never left for a stranger to walk into.
export mutation show_out(_: User, edit db: State, edit tx: Tx, id: Text, person_id: Text) {
  _ = access.housemate(db, tx, id, person_id)
  db.memberships.remove((person_id, id))
}
