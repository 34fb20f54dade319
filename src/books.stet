// Experiments are saved only from here, so that their team's budget stays in step with them.
import error
import server/private_rows { Private }
import ./access { Viewer }
import ./experiment { Experiment }
import ./state { State, Team }

// What a team is charged for, and what it's told if its budget falls short. It may have staked a
// reward again by the time that the win is voided.
table Purpose | shortfall: error.Sentence {
  stake       | "The team's budget doesn't cover that stake."
  void        | "The team's budget doesn't cover the reward to take back. Raise its grant first."
}

pub fn add(edit state: State, viewer: Viewer, id: Str, added: Experiment) {
  payer = charge(state, viewer, added.cost(), :stake)
  state.teams.put(viewer.team_id(), Private(viewer.team_id(), payer))
  state.experiments.insert((viewer.team_id(), id), Private(viewer.team_id(), added))
}

// Charges or credits the team for the change in the experiment's cost.
pub fn update(edit state: State, viewer: Viewer, id: Str, changed: Experiment) {
  paid = access.experiment(state, viewer, id).cost()
  purpose: Purpose = if changed.is_voided { :void } else { :stake }
  payer = charge(state, viewer, changed.cost() - paid, purpose)
  save(edit state, viewer.team_id(), id, payer, changed)
}

// Returns the team as it is once it has paid.
fn charge(state: State, viewer: Viewer, amount: Int, purpose: Purpose) -> Team {
  var team = access.team(state, viewer)
  team.budget = team.budget.after_charge(amount)
    else fail error.conflict(purpose.shortfall, code: "over_budget")

  team
}

// This is a function of its own for the proofs of the rules. Its claims are proved once, here, and
// without them the search runs out for a restake or a report, where there's much more to look at.
fn save(edit state: State, team: Str, id: Str, take payer: Team, take changed: Experiment) {
  proved require state.experiments.row((team, id))?.owner == some(team)
  proved require state.team(team) is some(unpaid)
    and state.experiment(team, id) is some(was)
    and payer.name == unpaid.name
    and payer.reward_percent == unpaid.reward_percent
    and payer.budget.granted == unpaid.budget.granted
    and payer.budget.spent - unpaid.budget.spent == changed.cost() - was.cost()

  claim state.balances_since(old state)
  claim (old state).team(team) is some(unpaid)
    and state.team(team) is some(paid)
    and paid.name == unpaid.name
    and paid.reward_percent == unpaid.reward_percent
    and paid.budget.granted == unpaid.budget.granted

  // The claims hide the body from callers, so they have to say all that it does.
  claim state.teams.differs_only_at((old state).teams, team)
  claim identical(state.teams.row(team), some(Private(team, old payer)))
  claim state.experiments.differs_only_at((old state).experiments, (team, id))
  claim identical(state.experiments.row((team, id)), some(Private(team, old changed)))

  state.teams.put(team, Private(team, payer))
  state.experiments.put((team, id), Private(team, changed))
}
