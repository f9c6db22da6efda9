// A household on one vote's list, as it's saved.
import server/store

pub const max_households = 1_000

pub type HouseholdName = Text where not it.is_blank() and it.char_count() <= 40

// The vote's id, and then the household's.
pub type HouseholdKey = (Text, Text)

// `code` is the one on its letter.
pub data Household { name: HouseholdName, code: Text }

pub data HouseholdIndexes { code: store.Index<Text> }

pub HouseholdIndexes is store.Indexes<HouseholdKey, Household> {
  fn add_keys(edit self, _key: HouseholdKey, household: Household) {
    @code.add_unique(household.code)
  }
}
