// These tests break each rule in `State.rules` on purpose. The routes never do, so nothing else
// would notice if a rule were weakened.

// Returns the name of the rule that refuses this edit, or "" if none does. The user "analyst" has
// that role.
fn broken_rule(before: State, user: Str, make_edit: fn(edit State)) -> Text {
  role = if user == "analyst" { analyst_role } else { 0 }
  var after = copy before, tx = saved_state.fake_tx(user, Moment.epoch(), role)
  make_edit(edit after)
  saved_state.run_rules(before, after, edit tx)
  if tx.broken_rule is some(broken) { "{broken.text()}" } else { "" }
}

fn State.set_budget(edit self, granted: budget.Millionths) {
  @teams.put("red", Private("red", Team { name: "Red", budget: Budget { granted } }))
}

test "only an analyst grants budget" {
  expect broken_rule(State {}, "analyst", state => state.set_budget(9)) == ""
  expect broken_rule(State {}, "manager", state => state.set_budget(9))
    == "only an analyst grants budget"
}

test "only an analyst gives or takes a role" {
  var before = State {}
  before.roles.put(("red", "manager"), :manager)
  rule = "only an analyst gives or takes a role"
  expect broken_rule(before, "analyst", state => state.roles.remove(("red", "manager"))) == ""
  expect broken_rule(before, "manager", state => state.roles.remove(("red", "manager"))) == rule
  expect broken_rule(before, "manager", state => state.roles.put(("red", "sam"), :pipeline)) == rule
}
