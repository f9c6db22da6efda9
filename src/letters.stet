// The letters that the office prints, each with one household's code.
import server/backend { Now, Staff }
import ./access
import ./mail_settings
import ./state { State }

// `id` is the household's.
pub data Letter { key id: Text, household: Text, code: Text, has_ranked: Bool }

// A draft and a closed vote have none. A refusal would leave the last ones on the office's screen.
export query list(staff: Staff, now: Now, db: State, id: Text) -> List<Letter> {
  if access.managed_vote(db, staff, id).takes_rankings(now) { letters_of(db, id) } else { [] }
}

fn letters_of(db: State, vote_id: Str) -> List<Letter> {
  db.households.all().under(vote_id).to_list().map(((key, household)) => Letter {
    id: key.1,
    household: household.name,
    code: household.code,
    has_ranked: db.rankings.has(key),
  })
}

// Each letter has one household's own name and current code, and no household is left out.
pub proof fn each_household_has_its_own(db: State, vote_id: Text) {
  claim every letter in letters_of(db, vote_id) {
    db.households.row((vote_id, letter.id)) is some(own)
      and letter.household == own.name
      and letter.code == own.code
      and letter.has_ranked == db.rankings.has((vote_id, letter.id))
  }

  claim every id: Text {
    if db.households.has((vote_id, id)) { letters_of(db, vote_id).any(letter => letter.id == id) }
  }
}

// Where a letter's link leads. The office may be using an address that residents can't reach.
export query join_page(_: Staff) -> Text {
  link: Href = "{mail_settings.site_url()}/join"
  "{link}"
}
