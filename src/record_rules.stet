// What each of `State.rules` about the record means.
import server/members { Member, Members }
import ./household { HouseholdKey }
import ./record { RecordEntry }
import ./rules
import ./state { State }

// `rules.households_stay_listed` and `rules.new_codes_come_with_resets` leave an addition and a
// reset as the only ways to change a household during voting.
pub fn deeds_are_recorded(before: State, after: State, now: Moment) -> Bool {
  after.households.all_changes(before.households, (key, old_household, new_household) => {
    if before.votes.get(key.0)?.poll is none { return true }
    name = new_household?.name else return false
    if old_household is none {
      not before.record.has(key)
        and after.record.get(key) == RecordEntry { at: now, deed: :added(name) }
    } else {
      has_new_entry(before, after, key.0, RecordEntry { at: now, deed: :reset(name) })
    }
  })
    and after.votes.all_changes(before.votes, (id, old_vote, new_vote) => {
      (some(promised), some(poll)) = (old_vote?.poll, new_vote?.poll) else return true
      poll.closes_at == promised.closes_at or has_new_entry(before, after, id, RecordEntry {
        at: now,
        deed: :postponed(poll.closes_at),
      })
    })
}

fn has_new_entry(before: State, after: State, vote_id: Str, wanted: RecordEntry) -> Bool {
  claim result == any entry_id: Text {
    not before.record.has((vote_id, entry_id)) and after.record.row((vote_id, entry_id)) == wanted
  }

  after.record.all().under(vote_id).keys().any(key => {
    not before.record.has(key) and after.record.get(key) == wanted
  })
}

// Every entry but a postponement is an act on a household. The closing time never gets earlier, so
// this and the next rule cover both ways that a vote can close.
pub fn acts_leave_time(before: State, after: State) -> Bool {
  after.record.all_changes(before.record, (key, _, new_entry) => {
    entry = new_entry else return true
    entry.deed is :postponed(_)
      or (after.votes.get(key.0)?.poll is some(poll) and entry.at + 72h <= poll.closes_at)
  })
}

pub fn early_closings_wait(before: State, after: State) -> Bool {
  after.votes.all_changes(before.votes, (id, _, vote) => {
    (some(poll), some(closed_at)) = (vote?.poll, vote?.outcome?.closed_at) else return true
    closed_at >= poll.closes_at or after.record.all()
      .under(id)
      .values()
      .all(entry => { entry.deed is :postponed(_) or entry.at + 72h <= closed_at })
  })
}

// Returns whether each new entry describes something that this change did. `accounts` is as the
// change left it.
pub fn entries_are_true(before: State, after: State, now: Moment, accounts: Members) -> Bool {
  after.record.all_changes(before.record, (key, _, new_entry) => {
    entry = new_entry else return true
    vote = before.votes.get(key.0) else return false
    entry.at == now and vote.takes_rankings(now) and match entry.deed {
      :postponed(to) => vote.poll?.closes_at != to and after.votes.get(key.0)?.poll?.closes_at == to
      :added(name) => not before.households.has(key) and after.households.get(key)?.name == name
      :reset(name) =>
        named(after, key.0, name) is some(home) and rules.is_reset(before, after, home)
      :disabled(name) => residents(after, key.0, name, accounts).any(person => person.disabled)
      :enabled(name) => residents(after, key.0, name, accounts).any(person => not person.disabled)
    }
  })
}

fn named(db: State, vote_id: Str, name: Str) -> HouseholdKey? {
  db.households.all().under(vote_id).keys().first_where(key => db.households.get(key)?.name == name)
}

fn residents(db: State, vote_id: Str, name: Str, accounts: Members) -> List<Member> {
  home = named(db, vote_id, name) else return []
  db.residents_of(home).filter_map(person_id => accounts.get(person_id))
}

pub fn record_stays(before: State, after: State) -> Bool {
  after.record.all_old_rows(before.record, _ => false)
}
