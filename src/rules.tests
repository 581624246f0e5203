// These tests break each rule on purpose. The mutations never do, so nothing else would notice if a
// rule were weakened or removed.
import server/saved_state
import ./state { Membership }

// Returns whether the rules let this person make this edit. Cora is the coordinator.
fn is_allowed(user_id: Str, make_edit: fn(edit State)) -> Bool {
  role: Role = if user_id == "cora" { :coordinator } else { :member }
  before = State {}
  var after = copy before, tx = saved_state.fake_tx(user_id, Moment.epoch(), role.rank())
  make_edit(edit after)
  saved_state.run_rules(before, after, edit tx)
  tx.broken_rule is none
}

test "only a coordinator can set someone else's name" {
  expect is_allowed(each("ann", "cora"), db => db.names.put("ann", "Ann"))
  expect not is_allowed("bo", db => db.names.put("ann", "Ann"))
}

test "only a coordinator changes the settings or a membership" {
  expect is_allowed("cora", db => db.coop.zone = "Asia/Tokyo")
  expect not is_allowed("ann", db => db.coop.zone = "Asia/Tokyo")

  membership = Membership { number: 101, started: 0 }
  expect is_allowed("cora", db => db.memberships.put("ann", membership))
  expect not is_allowed("ann", db => db.memberships.put("ann", membership))
}
