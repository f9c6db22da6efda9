// These tests break each rule in `State.rules` on purpose. The mutations never do, so nothing else
// would notice if a rule were weakened or removed.
import ../share/scheme { Scheme }
import ../share/veto
import ./closing
import ./scenes { design }
import ./vote { Details, Outcome, Poll }

const closing_time = Moment.epoch() + 100h

fn open_vote() -> Vote {
  Vote {
    details: Details { building: "Alder Court", message: "" },
    schemes: ["Brick", "Moss"].map(name => Scheme { id: name, design: design(name) }),
    poll: Poll { tie_order: [1, 0], opened_at: Moment.epoch(), closes_at: closing_time },
  }
}

fn member_of(household_id: Str, is_let_in: Bool = true) -> Membership {
  Membership { household_id, email: "someone@example.com", is_let_in }
}

// Ann lives in flat 1, where Bo is waiting. Cy lives in flat 2, and flat 3 is empty.
fn sample_state() -> State {
  var db = State {}
  db.votes.put("alder", open_vote())
  for flat in ["1", "2", "3"] {
    db.households.put(("alder", flat), Household { name: flat, code: flat })
  }

  db.memberships.put(("ann", "alder"), member_of("1"))
  db.memberships.put(("bo", "alder"), member_of("1", is_let_in: false))
  db.memberships.put(("cy", "alder"), member_of("2"))
  db
}

// Returns the name of the first rule that this edit breaks, or "" if it's allowed.
fn objection(
  user_id: Str,
  before: State = sample_state(),
  now: Moment = Moment.epoch(),
  make_edit: fn(edit State),
) -> Text {
  role = if user_id == "office" { Role.manager } else { Role.resident }
  var after = copy before, tx = saved_state.fake_tx(user_id, now, role.rank())
  make_edit(edit after)
  saved_state.run_rules(before, after, edit tx)
  if tx.broken_rule is some(broken) { "{broken.text()}" } else { "" }
}

fn is_allowed(user_id: Str, make_edit: fn(edit State)) -> Bool {
  objection(user_id, make_edit) == ""
}

test "only the office can set someone else's name" {
  expect is_allowed(each("ann", "office"), db => db.names.put("ann", "Ann"))
  expect not is_allowed("bo", db => db.names.put("ann", "Ann"))
}

test "nobody turns someone else's emails off or on" {
  var before = sample_state()
  before.unsubscribed.put("cy", ())
  for user_id in ["ann", "cy", "office", ""] {
    expect is_allowed(user_id, db => db.unsubscribed.put("ann", ())) == (user_id == "ann")
    expect (objection(user_id, before: before, db => db.unsubscribed.remove("cy")) == "")
      == (user_id == "cy")
  }
}

test "only the office changes a vote" {
  draft = Vote { details: Details { building: "Alder Court", message: "" } }
  expect is_allowed("office", db => db.votes.put("birch", draft))
  expect not is_allowed(each("ann", ""), db => db.votes.put("birch", draft))
}

test "only the office changes the list of households" {
  lodge = Household { name: "Lodge", code: "LODGE" }
  var before = sample_state()
  before.votes.put("birch", Vote { ..open_vote(), poll: none })
  for (user_id, rule) in [
    ("office", ""),
    ("ann", "only the office changes the list of households"),
  ] {
    expect objection(user_id, before: before, db => db.households.put(("birch", "lodge"), lodge))
      == rule
  }
}

test "once voting opens, its terms stay" {
  var vote = open_vote()
  poll = copy (vote.poll else never)
  match each(0..6) {
    0 => vote.schemes.reverse()
    1 => vote.poll = Poll { ..poll, tie_order: [0, 1] }
    2 => vote.poll = Poll { ..poll, closes_at: closing_time - 1ms }
    3 => vote.poll = Poll { ..poll, opened_at: Moment.epoch() - 1ms }
    4 => vote.details.message = "Vote for Moss."
    else => vote.poll = none
  }

  expect objection("office", db => db.votes.put("alder", vote)).starts_with("once voting opens")
}

test "a vote is never deleted" {
  var before = sample_state()
  before.votes.put("birch", Vote { ..open_vote(), poll: none })
  expect objection("office", before: before, db => db.votes.remove(each("alder", "birch")))
    == "a vote is never deleted"
}

test "voting opens on a draft that has two schemes and a household" {
  var before = sample_state(), vote = open_vote(), now = Moment.epoch()
  before.votes.put("alder", Vote { ..vote, poll: none })
  expect objection("office", before: before, db => db.votes.put("alder", vote)) == ""

  match each(0..4) {
    0 => before.votes.remove("alder")
    1 => for flat in ["1", "2", "3"] { before.households.remove(("alder", flat)) }
    2 => now += 1ms
    else => {
      poll = Poll { tie_order: [0], opened_at: now, closes_at: closing_time }
      vote = Vote { ..vote, schemes: vote.schemes[..1], poll }
    }
  }

  expect objection("office", before: before, now: now, db => db.votes.put("alder", vote))
    .starts_with("voting opens on")
}

fn closing_at(closes_at: Moment) -> Vote {
  Vote { ..open_vote(), poll: Poll { tie_order: [1, 0], opened_at: Moment.epoch(), closes_at } }
}

fn postpone(edit db: State, closes_at: Moment) {
  db.votes.put("alder", closing_at(closes_at))
  note(edit db, :postponed(closes_at))
}

test "a closing time is set within the coming year, before the last one has passed" {
  a_year_on = Moment.epoch() + 24h * 366
  var drafting = sample_state()
  drafting.votes.put("alder", Vote { ..open_vote(), poll: none })
  expect is_allowed("office", db => postpone(edit db, a_year_on))
  objections = [
    objection("office", db => postpone(edit db, a_year_on + 1ms)),
    objection("office", now: closing_time, db => postpone(edit db, closing_time + 1h)),
    objection("office", before: drafting, db => db.votes.put("alder", closing_at(Moment.epoch()))),
  ]

  expect objections.all(rule => rule.starts_with("a closing time is set"))
}

test "once voting opens, no household is removed or renamed, and none changes after its time is up" {
  flat_3: HouseholdKey = ("alder", "3")
  objections = [
    objection("office", db => db.households.remove(flat_3)),
    objection("office", db => db.households.put(flat_3, Household { name: "Lodge", code: "3" })),
    objection("office", now: closing_time, db => {
      db.households.put(flat_3, Household { name: "3", code: "NEW" })
    }),
  ]

  expect objections.all(rule => rule.starts_with("once voting opens, no household"))
}

test "only its residents let anyone into a household that has people" {
  expect is_allowed("di", db => db.memberships.put(("di", "alder"), member_of("3")))
  expect is_allowed("ann", db => db.memberships.put(("bo", "alder"), member_of("1")))
  outsider = each("bo", "cy", "di", "office")
  newcomer = each("bo", outsider)
  expect objection(outsider, db => db.memberships.put((newcomer, "alder"), member_of("1")))
    .starts_with("only its residents let anyone")
}

test "people only come to a household by asking, once voting has opened" {
  asking = member_of("1", is_let_in: false)
  var drafting = sample_state()
  drafting.votes.put("alder", Vote { ..open_vote(), poll: none })
  expect is_allowed("di", db => db.memberships.put(("di", "alder"), asking))
  objections = [
    objection("di", before: drafting, db => db.memberships.put(("di", "alder"), asking)),
    objection("ann", db => db.memberships.put(("di", "alder"), asking)),
    objection("ann", db => db.memberships.put(("di", "alder"), member_of("1"))),
    objection("cy", db => db.memberships.put(("bo", "alder"), member_of("2"))),
    objection("bo", db => db.memberships.put(("bo", "alder"), Membership { ..asking, email: "" })),
  ]

  expect objections.all(rule => rule.starts_with("people only come"))
}

test "only a reset or a housemate puts someone out" {
  expect is_allowed(each("ann", "bo"), db => db.memberships.remove(("bo", "alder")))
  outsider = each("ann", "bo", "cy", "office")
  expect objection(outsider, db => db.memberships.remove(("ann", "alder"))).contains("someone out")
}

fn rank(edit db: State, household_id: Str, worst_first: List<Size> = [0, 1]) {
  ranking = Ranking { worst_first, saved_by: "Someone", saved_at: Moment.epoch() }
  db.rankings.put(("alder", household_id), Private(household_id, ranking))
}

test "only its own residents save a ranking, and only while voting is open" {
  expect objection("ann", now: closing_time - 1ms, db => rank(edit db, "1")) == ""
  expect objection("ann", now: closing_time, db => rank(edit db, "1")).contains("save a ranking")
  expect not is_allowed(each("bo", "cy", "office", ""), db => rank(edit db, "1"))
}

test "an office account never joins a household, lets anyone in or ranks" {
  var before = sample_state()
  before.memberships.put(("office", "alder"), member_of("1"))
  objections = [
    objection("office", db => db.memberships.put(("office", "alder"), member_of("3"))),
    objection("office", before: before, db => db.memberships.put(("bo", "alder"), member_of("1"))),
    objection("office", before: before, db => rank(edit db, "1")),
  ]

  expect objections.all(rule => rule.starts_with("an office account never"))
}

test "nobody in a household that's voting is given an office role" {
  var db = sample_state(), tx = saved_state.fake_tx("office", Moment.epoch(), Role.admin.rank())
  id = members.add_account(edit tx, "di@example.com", members.no_password(), database).id
  db.memberships.put((id, "alder"), member_of("1", is_let_in: each(false, true)))
  (role, is_closed) = (each(Role.resident, :manager, :admin), each(false, true))
  if is_closed { close_with(edit db, []) }
  members.set_role(edit tx, id, role.rank(), members.allowed_by_app(), database)
  saved_state.run_rules(db, db, edit tx)
  expect (tx.broken_rule is none) == (role is :resident or is_closed)
}

test "nobody becomes a resident while their account is disabled" {
  var before = sample_state(), tx = saved_state.fake_tx("ann", Moment.epoch())
  id = members.add_account(edit tx, "di@example.com", members.no_password(), database).id
  is_disabled = each(false, true)
  if is_disabled {
    members.disable(edit tx, id, members.allowed_by_app(), database)
  }

  before.memberships.put((id, "alder"), member_of("1", is_let_in: false))

  var after = copy before
  after.memberships.put((id, "alder"), member_of("1"))
  saved_state.run_rules(before, after, edit tx)
  expect (tx.broken_rule is none) == not is_disabled
}

test "a ranking lists every scheme exactly once" {
  expect objection("ann", db => rank(edit db, "1", [0])).starts_with("a ranking lists")
}

fn close_with(edit db: State, ballots: List<List<Size>>, closed_at: Moment = closing_time) {
  outcome = Outcome { closed_at, tally: veto.count(ballots, [1, 0]) }
  db.votes.put("alder", Vote { ..open_vote(), outcome })
}

test "a vote only closes by itself on time, and with the true count" {
  expect objection("", now: closing_time, db => close_with(edit db, [])) == ""
  expect not is_allowed(each("", "ann"), db => close_with(edit db, []))
  expect objection("office", now: closing_time, db => close_with(edit db, [[1, 0]]))
    .starts_with("a result is")
}

test "a result counts each of its own vote's rankings, once" {
  var before = sample_state()
  rank(edit before, "1", [0, 1])
  rank(edit before, "3", [1, 0])
  elsewhere = Ranking { worst_first: [0, 1], saved_by: "Someone", saved_at: Moment.epoch() }
  before.households.put(("alder2", "1"), Household { name: "1", code: "OTHER" })
  before.rankings.put(("alder2", "1"), Private("1", elsewhere))

  counts: List<List<List<Size>>> = [
    [[0, 1], [1, 0]],
    [[0, 1]],
    [[1, 0]],
    [[0, 1], [0, 1]],
    [[0, 1], [1, 0], [0, 1]],
  ]
  for at, ballots in counts {
    expect objection("", before: before, now: closing_time, db => close_with(edit db, ballots))
      == if at == 0 { "" } else { "a result is the count of its vote's rankings" }
  }
}

test "closing a vote of 1,000 households counts them all" {
  var before = sample_state(), tx = saved_state.fake_tx("", closing_time)
  for number in 1..=1_000 {
    new_code(edit before, "{number}")
    rank(edit before, "{number}", if number <= 501 { [1, 0] } else { [0, 1] })
  }

  var after = copy before
  closing.close(edit after, edit tx, "alder")
  saved_state.run_rules(before, after, edit tx)
  tally = after.votes.get("alder")?.outcome?.tally else never
  expect tx.broken_rule is none and tally.rounds[0].vetoes == [499, 501] and tally.winner == 0
}

test "a vote closes on time, or early once half have ranked, and says which" {
  now = Moment.epoch()
  var one_of_three = sample_state()
  rank(edit one_of_three, "1")
  var one_of_two = copy one_of_three
  one_of_two.households.remove(("alder", "3"))
  expect objection("office", before: one_of_two, db => close_with(edit db, [[0, 1]], now)) == ""
  objections = [
    objection("office", before: one_of_three, db => close_with(edit db, [[0, 1]], now)),
    objection("office", before: one_of_two, db => close_with(edit db, [[0, 1]], closing_time)),
    objection("", now: closing_time, db => close_with(edit db, [], now)),
  ]

  expect objections.all(rule => rule.starts_with("a vote closes on time"))
}

test "a closed vote never changes" {
  var closed = sample_state()
  close_with(edit closed, [])
  objections = [
    objection("office", before: closed, db => db.votes.put("alder", open_vote())),
    objection("office", before: closed, db => db.votes.remove("alder")),
    objection("office", before: closed, db => db.households.remove(("alder", "3"))),
    objection("ann", before: closed, db => rank(edit db, "1")),
  ]

  expect objections.all(rule => rule == "a closed vote never changes")
}

// ## Resets and the record

fn note(edit db: State, take deed: Deed, id: Str = "first", at: Moment = Moment.epoch()) {
  db.record.put(("alder", id), RecordEntry { at, deed })
}

fn new_code(edit db: State, flat: Str) {
  db.households.put(("alder", flat), Household { name: flat, code: "NEW {flat}" })
}

fn clear_flat_2(edit db: State) {
  db.memberships.remove(("cy", "alder"))
  db.rankings.remove(("alder", "2"))
  new_code(edit db, "2")
}

fn reset_flat_2(edit db: State) {
  clear_flat_2(edit db)
  note(edit db, :reset("2"))
}

test "a ranking is only discarded by a reset, and no newcomer inherits one" {
  var before = sample_state()
  rank(edit before, "2")
  expect objection("office", before: before, reset_flat_2) == ""
  expect objection(each("cy", "office"), before: before, db => db.rankings.remove(("alder", "2")))
    .contains("only discarded")
  before.memberships.remove(("cy", "alder"))
  expect objection("di", before: before, db => db.memberships.put(("di", "alder"), member_of("2")))
    .contains("let anyone into")
}

test "a reset takes all of a household's people, its ranking and its code" {
  var before = sample_state()
  rank(edit before, "2")
  flat_2: HouseholdKey = ("alder", "2")
  (removes_cy, discards, recodes) = (each(false, true), each(false, true), each(false, true))
  rule = objection("office", before: before, db => {
    if removes_cy { db.memberships.remove(("cy", "alder")) }
    if discards { db.rankings.remove(flat_2) }
    if recodes { new_code(edit db, "2") }
    note(edit db, :reset("2"))
  })

  expect match (removes_cy, discards, recodes) {
    (true, true, true) => rule == ""
    (true, _, _) => rule.contains("puts someone out")
    (_, true, _) => rule.contains("only discarded")
    (_, _, true) => rule.contains("a code only changes")
    else => rule.contains("says what the office did")
  }
}

type Act = add | reset | postpone

// Does this as the office would, apart from the record, and returns the deed.
fn perform(edit db: State, act: Act) -> Deed {
  match act {
    :add => {
      new_code(edit db, "4")
      :added("4")
    }
    :reset => {
      clear_flat_2(edit db)
      :reset("2")
    }
    :postpone => {
      db.votes.put("alder", closing_at(closing_time + 1h))
      :postponed(closing_time + 1h)
    }
  }
}

test "a deed's entry has to name it, its household and its time" {
  act = each(Act.add, :reset, :postpone)
  expect is_allowed("office", db => note(edit db, perform(edit db, act), id: "4"))

  rule = objection("office", db => {
    deed = perform(edit db, act)
    match each(0..6) {
      0 => {}
      1 => note(edit db, deed, id: "4", at: Moment.epoch() + 1ms)
      2 => db.record.put(("birch", "4"), RecordEntry { at: Moment.epoch(), deed })
      3 => note(edit db, if act is :add { :reset("4") } else { :added("2") }, id: "4")
      4 => note(edit db, if act is :add { :added("3") } else { :reset("3") }, id: "4")
      else => note(edit db, :postponed(closing_time + 2h), id: "4")
    }
  })

  expect rule.starts_with("each addition, reset and postponement")
}

test "two deeds can't share one entry" {
  act = each(Act.add, :reset, :postpone)
  rule = objection("office", db => {
    note(edit db, perform(edit db, act), id: "4")
    new_code(edit db, each("3", "5"))
  })

  expect rule.starts_with("each addition, reset and postponement")
}

test "nothing goes on the record that wasn't done" {
  deed = each(
    Deed.added("3"),
    :reset("3"),
    :postponed(closing_time),
    :postponed(closing_time + 1h),
    :disabled("1"),
    :enabled("3"),
  )

  expect objection(each("office", "ann"), db => note(edit db, deed, id: "3"))
    == "an entry on the record says what the office did, and when"
}

test "an entry about an account has to be the office's, and match the account and the time" {
  (role, is_late) = (each(Role.manager, :resident), each(false, true))
  (is_disabled, says_disabled, flat) = (each(false, true), each(false, true), each("2", "3"))
  (now, at) = (if is_late { closing_time } else { Moment.epoch() }, each(0ms, 1ms))
  var before = sample_state(), tx = saved_state.fake_tx("someone", now, role.rank())
  id = members.add_account(edit tx, "di@example.com", members.no_password(), database).id
  if is_disabled {
    members.disable(edit tx, id, members.allowed_by_app(), database)
  }

  before.memberships.put((id, "alder"), member_of("3"))

  var after = copy before
  note(edit after, if says_disabled { :disabled(flat) } else { :enabled(flat) }, at: now + at)
  saved_state.run_rules(before, after, edit tx)
  is_true = says_disabled == is_disabled and flat == "3" and at == 0ms
  expect (tx.broken_rule is none) == (is_true and role is :manager and not is_late)
}

test "an act on a household leaves at least 72 hours until the closing time" {
  (act, is_late) = (each(Act.add, :reset), each(false, true))
  now = closing_time - 72h + if is_late { 1ms } else { 0ms }
  rule = objection("office", now: now, db => note(edit db, perform(edit db, act), id: "4", at: now))
  expect if is_late { rule.starts_with("an act on a household leaves") } else { rule == "" }
}

test "no vote closes early within 72 hours of an act on one of its households" {
  deed = each(Deed.added("3"), :reset("3"), :disabled("1"), :enabled("1"), :postponed(closing_time))
  (acted_at, is_soon) = (Moment.epoch() + 2h, each(false, true))
  var before = sample_state()
  for flat in ["1", "2", "3"] { rank(edit before, flat) }
  note(edit before, deed, at: acted_at)
  note(edit before, :reset("2"), id: "second")  // The clock had been put back.

  now = acted_at + 72h - if is_soon { 1ms } else { 0ms }
  rule = objection("office", before: before, now: now, db => {
    close_with(edit db, [[0, 1], [0, 1], [0, 1]], now)
  })

  is_refused = is_soon and deed is not :postponed(_)
  expect if is_refused { rule.starts_with("no vote closes early") } else { rule == "" }
}

test "a vote still closes on time after an act that an earlier build left no time for" {
  var before = sample_state()
  note(edit before, :reset("3"), at: closing_time - 1h)
  expect objection("", before: before, now: closing_time, db => close_with(edit db, [])) == ""
}

test "the record is never rewritten" {
  var before = sample_state()
  reset_flat_2(edit before)
  objections = [
    objection("office", before: before, db => db.record.remove(("alder", "first"))),
    objection("office", before: before, db => note(edit db, :reset("3"))),
  ]

  expect objections.all(rule => rule == "the record is never rewritten")
}

// ## Limits, and rows that refer to others

test "a household has room for 10 people" {
  var before = sample_state()
  waiting = each(7, 8)
  for number in 0..waiting {
    before.memberships.put(("p{number}", "alder"), member_of("1"))
  }

  asking = member_of("1", is_let_in: false)
  rule = objection("di", before: before, db => db.memberships.put(("di", "alder"), asking))
  expect if waiting == 7 { rule == "" } else { rule.starts_with("a vote has room") }
}

test "a vote has room for 1,000 households" {
  last = each(1_000, 1_001)
  rule = objection("office", db => {
    for number in 4..=last {
      new_code(edit db, "{number}")
      note(edit db, :added("{number}"), id: "{number}")
    }
  })

  expect if last == 1_000 { rule == "" } else { rule.starts_with("a vote has room") }
}

test "each household has its vote, and each person and ranking its household" {
  var homeless = sample_state(), drafting = sample_state()
  homeless.memberships.put(("di", "alder"), member_of("9"))
  drafting.votes.put("alder", Vote { ..open_vote(), poll: none })
  lodge = Household { name: "Lodge", code: "LODGE" }
  objections = [
    objection("office", db => db.households.put(("nowhere", "lodge"), lodge)),
    objection("office", before: drafting, db => db.households.remove(("alder", "1"))),
    objection("di", db => db.memberships.put(("di", "alder"), member_of("9"))),
    objection("di", before: homeless, db => rank(edit db, "9")),
  ]

  expect objections.all(rule => rule.starts_with("each household has its vote"))
}

test "no two schemes of a vote share a name" {
  schemes = ["Moss", "MOSS"].map(name => Scheme { id: name, design: design(name) })
  expect objection("office", db => db.votes.put("birch", Vote {
    ..open_vote(),
    schemes,
    poll: none,
  })) == "no two schemes of a vote share a name"
}

test "the store won't save two households of a vote that share a name" {
  var db = sample_state()
  db.households.put(("alder", "4"), Household { name: "Lodge", code: "4" })
  shouted = Household { name: "LODGE", code: "5" }
  expect db.households.has_conflict(("alder", "5"), shouted)
  expect not db.households.has_conflict(("birch", "5"), shouted)
}
