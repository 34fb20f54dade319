// These tests break each rule in rules.stet on purpose. The routes never do, so nothing else
// would notice if a rule were weakened.
import ./helpers { counts }
import ./plans { PlannedLook }

// Returns the name of the rule that refuses this edit, or "" if none does. The user "analyst" has
// that role.
fn broken_rule(before: State, user: Str, make_edit: fn(edit State)) -> Text {
  role = if user == "analyst" { analyst_role } else { 0 }
  var after = copy before, tx = saved_state.fake_tx(user, Moment.epoch(), role)
  make_edit(edit after)
  saved_state.run_rules(before, after, edit tx)
  if tx.broken_rule is some(broken) { "{broken.text()}" } else { "" }
}

// Returns the rule that `user` breaks by saving this experiment, in a team that can afford any.
fn broken_by_saving(was: Experiment?, user: Str, now: Experiment) -> Text {
  granted = 2_000_000
  var before = red_team(granted)
  if was is some(earlier) { before.set_experiment(earlier, earlier.cost(), granted) }
  broken_rule(before, user, state => state.set_experiment(now, now.cost(), granted))
}

fn State.set_budget(edit self, granted: Int, spent: Int = 0, reward_percent: Int = 50) {
  @teams.put("red", Private("red", Team {
    name: "Red",
    budget: Budget { granted, spent },
    reward_percent,
  }))
}

fn State.set_name(edit self, name: Name) {
  team = Team { name, budget: Budget { granted: 1_000 }, reward_percent: 50 }
  @teams.put("red", Private("red", team))
}

// Saves the experiment, and sets what its team has spent.
fn State.set_experiment(edit self, saved: Experiment, spent: Int, granted: Int = 1_000) {
  @experiments.put(("red", "test"), Private("red", saved))
  @set_budget(granted, spent)
}

fn red_team(granted: Int = 1_000) -> State {
  var state = State {}
  state.set_budget(granted)
  state.roles.put(("red", "manager"), :manager)
  state.roles.put(("red", "pipeline"), :pipeline)
  state.roles.put(("blue", "rival"), :manager)
  state
}

fn staked(stake: Int, reward_percent: Int = 50) -> Experiment {
  Experiment("Test", [PlannedLook { visitors: 10, stake }], reward_percent)
}

fn reported(stake: Int, purchases: Int) -> Experiment {
  var tested = staked(stake)
  tested.report(0, counts((10, 1), (10, purchases)))
  tested
}

fn canceled(stake: Int) -> Experiment {
  var dropped = staked(stake)
  dropped.cancel()
  dropped
}

// An experiment of three looks, of which `taken` have been reported with no win.
fn under_way(taken: Int, is_stopped: Bool = false) -> Experiment {
  looks = [10, 20, 30].map(visitors => PlannedLook { visitors, stake: 100 })
  var tested = Experiment("Test", looks, 50)
  for look in 0..taken { tested.report(look, counts((30, 1), (30, 1))) }
  if is_stopped { tested.stop() }
  tested
}

fn voided(stake: Int) -> Experiment {
  var won = reported(stake, 10)
  won.void()
  won
}

// ## The books

test "a team has spent what its experiments cost" {
  rule = "a team has spent what its experiments cost"
  expect broken_rule(red_team(), "manager", state => state.set_experiment(staked(100), 100)) == ""
  expect broken_rule(red_team(), "manager", state => state.set_experiment(staked(100), 99)) == rule
  expect broken_rule(red_team(), "analyst", state => state.set_budget(1_000, 1)) == rule
  expect broken_rule(red_team(), "manager", state => state.set_budget(1_001))
    == "only an analyst grants budget"
}

test "a voided win's reward is taken back in full, and only once" {
  (was, wrong_total) = each((reported(100, 10), 50), (reported(100, 10), 99), (voided(100), 150))
  var before = red_team()
  before.set_experiment(was, was.cost())
  expect broken_rule(before, "analyst", state => state.set_experiment(voided(100), 100)) == ""
  expect broken_rule(before, "analyst", state => state.set_experiment(voided(100), wrong_total))
    == "a team has spent what its experiments cost"
}

// ## Roles

test "only an analyst grants budget" {
  expect broken_rule(State {}, "analyst", state => state.set_budget(9)) == ""
  expect broken_rule(State {}, "manager", state => state.set_budget(9))
    == "only an analyst grants budget"
}

test "only an analyst gives or takes a role" {
  var before = State {}
  before.roles.put(("red", "manager"), :manager)
  rule = "only an analyst gives or takes a role"
  expect broken_rule(before, "analyst", state => state.roles.remove(("red", "manager"))) == ""
  expect broken_rule(before, "manager", state => state.roles.remove(("red", "manager"))) == rule
  expect broken_rule(before, "manager", state => state.roles.put(("red", "sam"), :pipeline)) == rule
}

test "only a team's manager sets a stake" {
  for user in ["analyst", "pipeline", "rival", ""] {
    expect broken_rule(red_team(), user, state => state.set_experiment(staked(100), 100))
      == "only a team's manager sets a stake"
  }
}

test "only a team's pipeline reports results" {
  var before = red_team()
  before.set_experiment(staked(100), 100)
  expect broken_rule(before, "pipeline", state => state.set_experiment(reported(100, 1), 100)) == ""
  for user in ["analyst", "manager", "rival", ""] {
    expect broken_rule(before, user, state => state.set_experiment(reported(100, 1), 100))
      == "only a team's pipeline reports results"
  }
}

test "only a team's manager stops a test" {
  stopped = under_way(1, is_stopped: true)
  expect broken_by_saving(under_way(1), "manager", stopped) == ""
  expect broken_by_saving(under_way(1), each("analyst", "pipeline", "rival", ""), stopped)
    == "only a team's manager stops a test"
}

test "only an analyst voids a win" {
  won = reported(100, 10)
  expect broken_by_saving(won, "analyst", voided(100)) == ""
  expect broken_by_saving(won, each("manager", "pipeline", "rival", ""), voided(100))
    == "only an analyst voids a win"
}

// ## Rows and their names

test "a manager can't have another team pay, or hand a team to another" {
  rule = "a row is kept under its own team"
  charge_red = broken_rule(red_team(), "rival", state => {
    state.experiments.put(("blue", "test"), Private("red", staked(100)))
    state.set_budget(1_000, 100)
  })

  expect charge_red == rule

  team = Team { name: "Red", budget: Budget { granted: 1_000 }, reward_percent: 50 }
  expect broken_rule(red_team(), "rival", state => state.teams.put("red", Private("blue", team)))
    == rule
}

test "nothing can be deleted, not even a canceled experiment" {
  var before = red_team()
  before.set_experiment(canceled(100), 0)
  rule = "teams and experiments are never deleted"
  expect broken_rule(before, "manager", state => state.experiments.remove(("red", "test"))) == rule
  expect broken_rule(before, "analyst", state => state.teams.remove("red")) == rule
}

test "a team has at most 100,000 experiments" {
  var before = red_team()
  for i in 1..100_000 {
    before.experiments.put(("red", "{i}"), Private("red", staked(1)))
  }

  expect broken_rule(before, "manager", state => state.set_experiment(staked(1), 1)) == ""

  before.experiments.put(("red", "0"), Private("red", staked(1)))
  expect broken_rule(before, "manager", state => state.set_experiment(staked(1), 1))
    == "The team has too many experiments."
}

test "a new name is legible, and one that's already saved may stay" {
  (name, rule) = (each(" ", "a\nb"), "a new name is legible")
  expect broken_rule(State {}, "analyst", state => state.set_name(name)) == rule
  expect broken_rule(red_team(), "analyst", state => state.set_name(name)) == rule
  var before = State {}
  before.set_name(name)
  expect broken_rule(before, "analyst", state => state.set_name(name)) == ""

  named = Experiment(name, staked(200).plan, 50)
  expect broken_by_saving(none, "manager", named) == rule
  expect broken_by_saving(Experiment(name, staked(100).plan, 50), "manager", named) == ""
}

// ## Rewards

test "a team's reward percentage is fixed, even for an analyst" {
  user = each("analyst", "manager")
  expect broken_rule(red_team(), user, state => state.set_budget(1_000, reward_percent: 99))
    == "a team's reward percentage is fixed"
}

test "an experiment has its team's reward percentage, when it's made and afterward" {
  var before = red_team()
  if each(false, true) { before.set_experiment(staked(100), 100) }
  expect broken_rule(before, "manager", state => state.set_experiment(staked(200, 50), 200)) == ""
  expect broken_rule(before, "manager", state => state.set_experiment(staked(200, 99), 200))
    == "an experiment has its team's reward percentage"
}

// ## Stakes and results

test "a new stake is at most 10%, whatever was staked before" {
  was = each(none, some(staked(100)), some(staked(500_000)))
  expect broken_by_saving(was, "manager", staked(100_000)) == ""
  expect broken_by_saving(was, "manager", staked(100_001)) == "a new stake is at most 10%"
}

test "a larger stake from before the ceiling can be tested or canceled, but not planned anew" {
  bought = staked(500_000)
  expect broken_by_saving(bought, "pipeline", reported(500_000, 9)) == ""
  expect broken_by_saving(bought, "manager", canceled(500_000)) == ""

  later = Experiment("Test", [PlannedLook { visitors: 20, stake: 500_000 }], 50)
  expect broken_by_saving(bought, "manager", later) == "a new stake is at most 10%"
}

test "once there are results, neither they nor the stake can be changed" {
  var before = red_team()
  before.set_experiment(reported(100, 1), 100)
  expect broken_rule(before, "manager", state => state.set_experiment(reported(200, 1), 200))
    == "a stake is locked once it has results"

  for rewritten in [reported(100, 2), staked(100)] {
    expect broken_rule(before, "pipeline", state => state.set_experiment(rewritten, 100))
      == "a result is never changed or removed"
  }
}

// ## Endings

test "a canceled experiment can't be revived" {
  expect broken_by_saving(canceled(100), "manager", staked(100))
    == "a canceled experiment stays canceled"
}

test "a stopped experiment can't be resumed, or take another look" {
  (stopped, rule) = (under_way(1, is_stopped: true), "a stopped experiment stays as it was")
  expect broken_by_saving(stopped, "pipeline", stopped) == ""
  expect broken_by_saving(stopped, "manager", under_way(1)) == rule
  expect broken_by_saving(stopped, "pipeline", under_way(2, is_stopped: true)) == rule
}

test "not even an analyst brings a voided win back" {
  expect broken_by_saving(voided(100), "pipeline", voided(100)) == ""
  expect broken_by_saving(voided(100), "analyst", reported(100, 10))
    == "a voided experiment stays voided"
}
