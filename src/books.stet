// Experiments are saved only from here, so that their team's budget stays in step with them.
import error
import server/private_rows { Private }
import ./access { Viewer }
import ./experiment { Experiment }
import ./state { State }

// What a team is charged for, and what it's told if its budget falls short. It may have staked a
// reward again by the time that the win is voided.
table Purpose | shortfall: error.Sentence {
  stake       | "The team's budget doesn't cover that stake."
  void        | "The team's budget doesn't cover the reward to take back. Raise its grant first."
}

pub fn add(edit state: State, viewer: Viewer, id: Str, added: Experiment) {
  charge(edit state, viewer, added.cost(), :stake)
  state.experiments.insert((viewer.team_id(), id), Private(viewer.team_id(), added))
}

// Charges or credits the team for the change in the experiment's cost.
pub fn update(edit state: State, viewer: Viewer, id: Str, changed: Experiment) {
  paid = access.experiment(state, viewer, id).cost()
  charge(edit state, viewer, changed.cost() - paid, if changed.is_voided { :void } else { :stake })
  state.experiments.put((viewer.team_id(), id), Private(viewer.team_id(), changed))

  // Without this step, the proof that a reported look balances the books runs out of search.
  prove state.balances_since(old state)
}

fn charge(edit state: State, viewer: Viewer, amount: Int, purpose: Purpose) {
  var team = access.team(state, viewer)
  team.budget = team.budget.after_charge(amount)
    else fail error.conflict(purpose.shortfall, code: "over_budget")

  state.teams.put(viewer.team_id(), Private(viewer.team_id(), team))
}
