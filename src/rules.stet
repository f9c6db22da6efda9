// What each of `State.rules` means. Each function compares the data before a change with the data
// after it. They have their own tests of roles and times, and don't ask access.stet or grace.stet,
// so that one slip can't change both the code and its check.
import unicode
import server/members { Member, Members }
import server/private_rows
import ../share/veto { Ballot }
import ./household { HouseholdKey, max_households, max_people }
import ./roles { Role }
import ./state { State }
import ./vote { Vote }

pub fn votes_only_close_on_time(before: State, after: State, now: Moment) -> Bool {
  after.votes.all_changes(before.votes, (_, old_vote, new_vote) => {
    (some(earlier), some(later)) = (old_vote, new_vote) else return false
    earlier.poll is some(poll)
      and poll.closes_at <= now
      and (later.details, later.schemes, later.poll)
        == (earlier.details, earlier.schemes, earlier.poll)
  })
}

pub fn terms_are_fixed(before: State, after: State) -> Bool {
  after.votes.all_changes(before.votes, (_, old_vote, new_vote) => match (old_vote, new_vote) {
    (some(earlier), some(later)) => keeps_terms(earlier, later)
    else => true
  })
}

fn keeps_terms(earlier: Vote, later: Vote) -> Bool {
  promised = earlier.poll else return true
  (later.details, later.schemes) == (earlier.details, earlier.schemes)
    and later.poll is some(poll)
    and (poll.tie_order, poll.opened_at) == (promised.tie_order, promised.opened_at)
    and poll.closes_at >= promised.closes_at
}

pub fn votes_open_ready(before: State, after: State, now: Moment) -> Bool {
  after.votes.all_changes(before.votes, (id, old_vote, new_vote) => {
    later = new_vote else return true
    poll = later.poll else return true
    earlier = old_vote else return false
    earlier.poll is not none
      or (later.schemes.size >= 2
        and after.households.count_under(id) > 0
        and poll.opened_at == now)
  })
}

pub fn closing_times_lie_ahead(before: State, after: State, now: Moment) -> Bool {
  after.votes.all_changes(before.votes, (id, old_vote, new_vote) => {
    closes_at = new_vote?.poll?.closes_at else return true
    old_vote?.poll?.closes_at == closes_at
      or (now < closes_at <= now + 24h * 366 and not is_overdue(before, id, now))
  })
}

// Whether its closing time has come. It may not have been counted yet.
fn is_overdue(db: State, vote_id: Str, now: Moment) -> Bool {
  db.votes.get(vote_id)?.poll is some(poll) and poll.closes_at <= now
}

// Residents are told that a vote closed early if `closed_at` is before `closes_at`.
pub fn votes_close_fairly(before: State, after: State, now: Moment) -> Bool {
  after.votes.all_changes(before.votes, (id, old_vote, new_vote) => {
    outcome = new_vote?.outcome else return true
    poll = old_vote?.poll else return false
    if new_vote?.poll != poll { return false }
    if poll.closes_at <= now { return outcome.closed_at == poll.closes_at }
    outcome.closed_at == now
      and 2 * after.rankings.count_under(id) >= after.households.count_under(id)
  })
}

pub fn households_stay_listed(before: State, after: State, now: Moment) -> Bool {
  after.households.all_changes(before.households, (key, old_household, new_household) => {
    if before.votes.get(key.0)?.poll is none { return true }
    later = new_household else return false
    (old_household is none or old_household?.name == later.name)
      and not is_overdue(before, key.0, now)
  })
}

// That goes for its households and rankings too.
pub fn closed_votes_stay(before: State, after: State) -> Bool {
  after.votes.all_old_rows(before.votes, vote => vote.outcome is none)
    and after.households.all_changes(before.households, (key, _, _) => not is_closed(before, key.0))
    and after.rankings.all_changes(before.rankings, (key, _, _) => not is_closed(before, key.0))
}

fn is_closed(db: State, vote_id: Str) -> Bool { db.votes.get(vote_id)?.outcome is not none }

pub fn results_are_counted(before: State, after: State) -> Bool {
  after.votes.all_changes(before.votes, (id, _, vote) => {
    outcome = vote?.outcome else return true
    vote?.poll is some(poll)
      and outcome.tally == veto.count(ballots_by_door(after, id), poll.tie_order)
  })
}

// This goes from household to household, where closing walks the rankings. Don't merge the two, or
// one slip would change both.
fn ballots_by_door(db: State, vote_id: Str) -> List<Ballot> {
  db.households.all().under(vote_id).keys().filter_map(key => {
    stored = try db.rankings.get(key)
    copy (try stored.read(private_rows.read_as(key.1))).worst_first
  })
}

// The first to come needs nobody, and never finds a ranking that someone else left.
pub fn residents_keep_the_door(before: State, after: State, user_id: Str) -> Bool {
  after.memberships.all_changes(before.memberships, (key, _, new_membership) => {
    (person_id, vote_id) = key
    membership = new_membership else return true
    if not membership.is_let_in { return true }
    home = (vote_id, membership.household_id)
    before.home_of(user_id, vote_id) == home
      or (person_id == user_id and before.people_in(home) == 0 and not before.rankings.has(home))
  })
}

// Nor can anyone change the address by which a household knows who is asking.
pub fn people_ask_for_themselves(before: State, after: State, user_id: Str) -> Bool {
  after.memberships.all_changes(before.memberships, (key, old_membership, new_membership) => {
    (person_id, vote_id) = key
    later = new_membership else return true
    earlier = old_membership
      else return person_id == user_id and before.votes.get(vote_id)?.poll is not none
    later.household_id == earlier.household_id and later.email == earlier.email
  })
}

// Someone who is only waiting may also give up.
pub fn no_stranger_evicts(before: State, after: State, user_id: Str, is_office: Bool) -> Bool {
  after.memberships.all_changes(before.memberships, (key, old_membership, _) => {
    (person_id, vote_id) = key
    earlier = old_membership else return true
    if person_id == user_id and not earlier.is_let_in { return true }
    home = (vote_id, earlier.household_id)
    if is_office { return is_reset(before, after, home) }
    person_id != user_id and before.home_of(user_id, vote_id) == home
  })
}

pub fn residents_rank_in_time(before: State, after: State, user_id: Str, now: Moment) -> Bool {
  after.rankings.all_changes(before.rankings, (key, _, new_ranking) => {
    saved = new_ranking else return true
    poll = before.votes.get(key.0)?.poll else return false
    saved.owner == key.1 and before.home_of(user_id, key.0) == key and now < poll.closes_at
  })
}

pub fn only_clears_households(before: State, after: State) -> Bool {
  after.memberships.all_changes(before.memberships, (_, _, membership) => membership is none)
    and after.rankings.all_changes(before.rankings, (_, _, ranking) => ranking is none)
}

// That goes for whoever makes the change.
pub fn newcomers_hold_no_office(before: State, after: State, accounts: Members) -> Bool {
  all_newcomers(before, after, accounts, account => account.role < Role.manager.rank())
}

// Only a resident's account goes on the record as it's disabled. So anyone who came in already
// disabled would be locked out with no entry.
pub fn newcomers_can_sign_in(before: State, after: State, accounts: Members) -> Bool {
  all_newcomers(before, after, accounts, account => not account.disabled)
}

// Tests the account of everyone whom the change made a resident. `accounts` is as it left them.
fn all_newcomers(
  before: State,
  after: State,
  accounts: Members,
  is_fit: fn(Member) -> Bool,
) -> Bool {
  after.memberships.all_changes(before.memberships, (key, old_membership, new_membership) => {
    is_newcomer = new_membership?.is_let_in == true and old_membership?.is_let_in != true
    account = accounts.get(key.0) else return true
    not is_newcomer or is_fit(account)
  })
}

pub fn has_finished_voting(db: State, person_id: Str) -> Bool {
  db.memberships.all().under(person_id).keys().all(key => is_closed(db, key.1))
}

pub fn rankings_are_complete(before: State, after: State) -> Bool {
  after.rankings.all_changes(before.rankings, (key, _, new_ranking) => {
    saved = new_ranking else return true
    saved.read(private_rows.read_as(key.1)) is some(ranking)
      and after.votes.get(key.0) is some(vote)
      and veto.is_order(ranking.worst_first, vote.schemes.size)
  })
}

pub fn only_resets_discard(before: State, after: State, is_office: Bool) -> Bool {
  after.rankings.all_changes(before.rankings, (key, _, new_ranking) => {
    new_ranking is not none or (is_office and is_reset(before, after, key))
  })
}

// A new code alone would let the office in to a household, beside its ranking.
pub fn new_codes_come_with_resets(before: State, after: State) -> Bool {
  after.households.all_changes(before.households, (key, old_household, _) => {
    old_household is none or before.votes.get(key.0)?.poll is none or is_reset(before, after, key)
  })
}

// The household has a new code, no people and no ranking.
pub fn is_reset(before: State, after: State, key: HouseholdKey) -> Bool {
  before.households.get(key) is some(earlier)
    and after.households.get(key) is some(later)
    and later.code != earlier.code
    and after.people_in(key) == 0
    and not after.rankings.has(key)
}

pub fn limits_hold(before: State, after: State) -> Bool {
  after.households.all_changes(before.households, (key, _, _) => {
    after.households.count_under(key.0) <= max_households
  })
    and after.memberships.all_changes(before.memberships, (key, _, new_membership) => {
      membership = new_membership else return true
      after.people_in((key.1, membership.household_id)) <= max_people
    })
}

// Turnout counts rankings, so one that had no household would count as a neighbor's.
pub fn rows_belong(before: State, after: State) -> Bool {
  after.households.all_changes(before.households, (key, _, household) => {
    if household is none {
      after.people_in(key) == 0 and not after.rankings.has(key)
    } else {
      after.votes.has(key.0)
    }
  })
    and after.memberships.all_changes(before.memberships, (key, _, new_membership) => {
      membership = new_membership else return true
      after.households.has((key.1, membership.household_id))
    })
    and after.rankings.all_changes(before.rankings, (key, _, ranking) => {
      ranking is none or after.households.has(key)
    })
}

pub fn schemes_differ(before: State, after: State) -> Bool {
  after.votes.all_new_values(
    before.votes,
    vote => vote.schemes,
    schemes => {
      Set.of(schemes.map(scheme => unicode.name_key(scheme.design.name))).size == schemes.size
    },
  )
}
