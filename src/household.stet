// A household on one vote's list, as it's saved.
import unicode
import server/store
import ../share/veto { Ballot }

pub const max_households = 1_000

// This counts those who are waiting to be let in.
pub const max_people = 10

pub type HouseholdName = Text where not it.is_blank() and it.char_count() <= 40

// The vote's id, and then the household's.
pub type HouseholdKey = (Text, Text)

// `code` is the one on its letter.
pub data Household { name: HouseholdName, code: Text }

// The record knows a household by its name, so `name` keeps those of a vote apart.
pub data HouseholdIndexes { code: store.Index<Text>, name: store.Index<(Text, Text)> }

pub HouseholdIndexes is store.Indexes<HouseholdKey, Household> {
  fn add_keys(edit self, key: HouseholdKey, household: Household) {
    @code.add_unique(household.code)
    @name.add_unique((key.0, unicode.name_key(household.name)))
  }
}

// The person's id, and then the vote's. So nobody can be in two households of one vote.
pub type MembershipKey = (Text, Text)

// Someone is a resident once they're let in. `email` tells their housemates who is asking.
pub data Membership { household_id: Text, email: Text, is_let_in: Bool }

pub data MembershipIndexes { household: store.Index<HouseholdKey> }

pub MembershipIndexes is store.Indexes<MembershipKey, Membership> {
  fn add_keys(edit self, key: MembershipKey, membership: Membership) {
    @household.add((key.1, membership.household_id))
  }
}

// `saved_by` is a resident's name.
pub data Ranking { worst_first: Ballot, saved_by: Text, saved_at: Moment }
