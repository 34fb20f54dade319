// The one way to save an experiment, which keeps its team's budget in step with it.
import error
import server/private_rows { Private }
import ./access { Viewer }
import ./experiment { Experiment }
import ./state { State }

// Saves a new or changed experiment, and charges or credits its team for the change in its cost.
pub fn save(edit state: State, viewer: Viewer, id: Str, saved: Experiment) {
  team_id = viewer.team_id()
  paid = if state.experiments.get((team_id, id)) is some(stored) {
    viewer.open(stored).cost()
  } else {
    0
  }

  var team = access.team(state, viewer)
  team.budget = team.budget.after_charge(saved.cost() - paid)
    else fail error.conflict("The team's budget doesn't cover that stake.", code: "over_budget")

  state.teams.put(team_id, Private(team_id, team))
  state.experiments.put((team_id, id), Private(team_id, saved))
}
