// These tests break each rule in `State.rules` on purpose. The mutations never do, so nothing else
// would notice if a rule were weakened or removed.
import ./vote { Details }

fn is_allowed(user_id: Str, make_edit: fn(edit State)) -> Bool {
  role = if user_id == "office" { Role.manager } else { Role.resident }
  var after = State {}, tx = saved_state.fake_tx(user_id, Moment.epoch(), role.rank())
  make_edit(edit after)
  saved_state.run_rules(State {}, after, edit tx)
  tx.broken_rule is none
}

test "only the office can set someone else's name" {
  expect is_allowed(each("ann", "office"), db => db.names.put("ann", "Ann"))
  expect not is_allowed("bo", db => db.names.put("ann", "Ann"))
}

test "only the office changes a vote" {
  draft = Vote { details: Details { building: "Alder Court", message: "" } }
  expect is_allowed("office", db => db.votes.put("alder", draft))
  expect not is_allowed(each("ann", ""), db => db.votes.put("alder", draft))
}

test "only the office changes the list of households" {
  lodge = Household { name: "Lodge", code: "LODGE" }
  expect is_allowed("office", db => db.households.put(("alder", "lodge"), lodge))
  expect not is_allowed("ann", db => db.households.put(("alder", "lodge"), lodge))
}
