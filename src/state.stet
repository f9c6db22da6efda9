// What the server saves, and the rules that it follows. Rows are held in memory, and each change is
// synced to a log on disk before the reply is sent.
import server/members
import server/private_rows { Private }
import server/saved_state
import server/store
import ./household {
  Household, HouseholdIndexes, HouseholdKey, Membership, MembershipIndexes, MembershipKey, Ranking,
}
import ./record { Deed, RecordEntry }
import ./record_rules
import ./roles { Role }
import ./rules
import ./vote { Vote, VoteIndexes }
import ./vote_mail/schedule { Mailing, MailingIndexes }

// A form shows the message that follows each `where`.
pub type UserName = Text
  where not it.is_blank() and it.char_count() <= 100, "Enter a name of up to 100 characters."

pub type State {
  // Each account's name, by user id.
  pub names: store.Table<Text, UserName> = store.Table(),
  pub votes: store.Table<Text, Vote, store.InMemory, VoteIndexes> = store.Table(),  // by id
  pub households: store.Table<HouseholdKey, Household, store.InMemory, HouseholdIndexes> =
    store.Table(),
  pub memberships: store.Table<MembershipKey, Membership, store.InMemory, MembershipIndexes> =
    store.Table(),

  // The key allows a household just one. Each is owned by its household's id.
  pub rankings: store.Table<HouseholdKey, Private<Ranking>> = store.Table(),

  // By the vote's id, and then in the order that they were made. An addition's entry has the same
  // key as its household.
  pub record: store.Table<(Text, Text), RecordEntry> = store.Table(),

  // The next email that each vote has scheduled, by the vote's id.
  pub mailings: store.Table<Text, Mailing, store.InMemory, MailingIndexes> = store.Table(),

  // Who has turned reminders and results off, by user id.
  pub unsubscribed: store.Table<Text, ()> = store.Table(),
}

pub State is store.Tables

// The household of this vote that someone has been let into.
pub fn State.home_of(self, person_id: Str, vote_id: Str) -> HouseholdKey? {
  // The rules and the code both call this, so only this claim would notice a mistake in it.
  claim if @memberships.row((person_id, vote_id)) is some(found) and found.is_let_in {
    result is some(key) and key.0 == vote_id and key.1 == found.household_id
  } else {
    result is none
  }

  membership = try @memberships.get((person_id, vote_id))
  if membership.is_let_in { (vote_id, membership.household_id) } else { none }
}

// This counts those who are waiting too.
pub fn State.people_in(self, key: HouseholdKey) -> Int {
  @memberships.count_by(it => it.household, key)
}

pub fn State.residents_of(self, key: HouseholdKey) -> List<Text> {
  everyone = @memberships.all_with_key(it => it.household, key).to_list()
  everyone.filter(((_, membership)) => membership.is_let_in).map(((member, _)) => member.0)
}

pub fn State.put_on_record(edit self, edit tx: saved_state.Tx, vote_id: Str, take deed: Deed) {
  @record.insert((vote_id, tx.new_id()), RecordEntry { at: tx.now, deed })
}

pub const database = saved_state.Database<State>.new()

// Users sign in with an email address that they've shown is theirs. Their session is in a cookie.
pub const store_options: saved_state.Options = saved_state.Options {
  members: members.Options {
    token_transport: :cookie,
    names: :confirmed_emails,
    // So that an admin who leaves can be removed by another. Any admin can then demote or disable
    // the rest.
    top_role: Role.admin.rank(),
  },
}

pub State is saved_state.Stored {
  keeps_members = true
  keeps_jobs = true
  staff_role = Role.manager.rank()  // The lowest rank for an export that takes `Staff`.

  // This runs after every change, whichever mutation, job or sign-up made it. If a rule is broken,
  // nothing is saved. Each `proved require` has `stet prove` show that no change breaks it.
  fn rules(before: State, after: State, edit tx: saved_state.Tx) {
    State {
      names,
      votes,
      households,
      memberships: _,
      rankings: _,
      record: _,
      mailings: _,
      unsubscribed,
    } = after

    is_office = tx.role >= Role.manager.rank()

    only_own_name = names.all_changes(before.names, (member_id, _, _) => member_id == tx.user_id)
    tx.guard_rule("only the office can set someone else's name", only_own_name or is_office)

    kept_emails = tx.keeps_rule(
      "nobody turns someone else's emails off or on",
      unsubscribed.all_changes(before.unsubscribed, (member_id, _, _) => member_id == tx.user_id),
    )
    proved require kept_emails

    kept_office = tx.keeps_rule(
      "only the office changes a vote, except to close it on time",
      is_office or rules.votes_only_close_on_time(before, after, tx.now),
    )
    proved require kept_office

    list_is_untouched = households.all_changes(before.households, (_, _, _) => false)
    kept_list = tx.keeps_rule(
      "only the office changes the list of households",
      is_office or list_is_untouched,
    )
    proved require kept_list

    kept_terms = tx.keeps_rule(
      "once voting opens, the schemes and the tie order stay, and the closing time gets no earlier",
      rules.terms_are_fixed(before, after),
    )
    proved require kept_terms

    kept_results =
      tx.keeps_rule("a closed vote never changes", rules.closed_votes_stay(before, after))
    proved require kept_results

    kept_votes = tx.keeps_rule(
      "a vote is never deleted",
      votes.all_changes(before.votes, (_, _, vote) => vote is not none),
    )
    proved require kept_votes

    kept_opening = tx.keeps_rule(
      "voting opens on a draft that has two schemes and a household",
      rules.votes_open_ready(before, after, tx.now),
    )
    proved require kept_opening

    kept_deadline = tx.keeps_rule(
      "a closing time is set within the coming year, before the last one has passed",
      rules.closing_times_lie_ahead(before, after, tx.now),
    )
    proved require kept_deadline

    kept_turnout = tx.keeps_rule(
      "a vote closes on time, or early once half have ranked, and says which",
      rules.votes_close_fairly(before, after, tx.now),
    )
    proved require kept_turnout

    kept_roll = tx.keeps_rule(
      "once voting opens, no household is removed or renamed, and none changes after its time is up",
      rules.households_stay_listed(before, after, tx.now),
    )
    proved require kept_roll

    tx.guard_rule(
      "a result is the count of its vote's rankings",
      rules.results_are_counted(before, after),
    )

    kept_door = tx.keeps_rule(
      "only its residents let anyone into a household that has people",
      rules.residents_keep_the_door(before, after, tx.user_id),
    )
    proved require kept_door

    kept_choice = tx.keeps_rule(
      "people only come to a household by asking, once voting has opened",
      rules.people_ask_for_themselves(before, after, tx.user_id),
    )
    proved require kept_choice

    kept_apart = tx.keeps_rule(
      "an office account never joins a household, lets anyone in or ranks",
      not is_office or rules.only_clears_households(before, after),
    )
    proved require kept_apart

    kept_out = tx.keeps_rule(
      "nobody becomes a resident while they have an office role",
      rules.newcomers_hold_no_office(before, after, tx.members),
    )
    proved require kept_out

    tx.guard_rule(
      "nobody in a household that's voting is given an office role",
      tx.members.new_roles().all(given => {
        given.role < Role.manager.rank() or rules.has_finished_voting(after, given.id)
      }),
    )

    tx.guard_rule(
      "nobody becomes a resident while their account is disabled",
      rules.newcomers_can_sign_in(before, after, tx.members),
    )

    kept_homes = tx.keeps_rule(
      "only a reset or a housemate puts someone out",
      rules.no_stranger_evicts(before, after, tx.user_id, is_office),
    )
    proved require kept_homes

    kept_rankings = tx.keeps_rule(
      "only its own residents save a ranking, and only while voting is open",
      rules.residents_rank_in_time(before, after, tx.user_id, tx.now),
    )
    proved require kept_rankings

    kept_orders = tx.keeps_rule(
      "a ranking lists every scheme exactly once",
      rules.rankings_are_complete(before, after),
    )
    proved require kept_orders

    kept_ballots = tx.keeps_rule(
      "a ranking is only discarded when the office resets its household",
      rules.only_resets_discard(before, after, is_office),
    )
    proved require kept_ballots

    kept_codes = tx.keeps_rule(
      "once voting opens, a code only changes in a reset",
      rules.new_codes_come_with_resets(before, after),
    )
    proved require kept_codes

    kept_deeds = tx.keeps_rule(
      "each addition, reset and postponement during voting goes on the record",
      record_rules.deeds_are_recorded(before, after, tx.now),
    )
    proved require kept_deeds

    kept_time = tx.keeps_rule(
      "an act on a household leaves at least 72 hours until the closing time",
      record_rules.acts_leave_time(before, after),
    )
    proved require kept_time

    kept_wait = tx.keeps_rule(
      "no vote closes early within 72 hours of an act on one of its households",
      record_rules.early_closings_wait(before, after),
    )
    proved require kept_wait

    kept_record =
      tx.keeps_rule("the record is never rewritten", record_rules.record_stays(before, after))
    proved require kept_record

    is_unwritten = after.record.all_changes(before.record, (_, _, _) => false)
    tx.guard_rule(
      "an entry on the record says what the office did, and when",
      is_unwritten
        or (is_office and record_rules.entries_are_true(before, after, tx.now, tx.members)),
    )

    tx.guard_rule(
      "a vote has room for 1,000 households, and a household for 10 people",
      rules.limits_hold(before, after),
    )
  }

  // These are true of the rows themselves, so they're also tested when a new build starts.
  fn invariants(before: State, after: State, edit checks: saved_state.Checks) {
    checks.guard_rule(
      "each household has its vote, and each person and ranking its household",
      rules.rows_belong(before, after),
    )

    checks.guard_rule("no two schemes of a vote share a name", rules.schemes_differ(before, after))
  }
}
