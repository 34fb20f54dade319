// What each request is proved to do: when it's accepted, and what it then saves and shows.
// `State.rules` only says what no request may do, and a server that refused them all would meet it.
//
// Nothing calls this code. Each function makes the one call that its route's handler makes, and has
// that function's name. The claims are kept off the routes' own functions, because the proofs of
// the rules have to look inside those.
import server/http { SignedIn }
import server/saved_state { Tx }
import ./budget { Millionths }
import ./design
import ./design_routes { Design, DesignQuery }
import ./estimate { Estimate }
import ./estimate_routes { EstimateQuery }
import ./evidence { Counts }
import ./experiment_routes { ExperimentView, NewExperiment }
import ./forecast { Forecast, Rates }
import ./forecast_routes { ForecastQuery }
import ./look_routes { LookNumber, VerdictView }
import ./plans { plan_of, Proposal }
import ./state { analyst_role, Role, State }
import ./team_routes { TeamView }

spec fn budget_of(state: State, team: Str) -> Int {
  if state.team(team) is some(found) { found.budget.granted - found.budget.spent } else { 0 }
}

spec fn has_role(state: State, tx: Tx, team: Str, role: Role) -> Bool {
  state.team(team) is not none and state.roles.row((team, tx.user_id)) == some(role)
}

spec fn may_stake(state: State, tx: Tx, team: Str, amount: Int) -> Bool {
  has_role(state, tx, team, :manager) and amount <= budget_of(state, team)
}

pub fn grant(edit state: State, tx: Tx, team: Str, granted: Millionths) -> TeamView {
  claim if tx.role >= analyst_role {
    succeeds == ((old state).team(team) is some(was) and was.budget.spent <= granted)
  }

  claim if succeeds {
    state.team(team) is some(saved)
      and saved.budget.granted == granted
      and result == team_routes.view(team, saved)
  }

  team_routes.grant(edit state, tx, team, granted)
}

pub fn stake(edit state: State, tx: Tx, team: Str, id: Str, new: NewExperiment) -> ExperimentView {
  spec stake = new.looks.sum(look => look.stake)
  claim succeeds == may_stake(old state, tx, team, stake)
  claim if succeeds { budget_of(state, team) == budget_of(old state, team) - stake }
  claim if succeeds {
    state.experiment(team, id) is some(saved)
      and saved.name == new.name
      and saved.plan == plan_of(new.looks)
      and saved.status() == :planned
      and result == experiment_routes.view(id, saved)
  }

  experiment_routes.stake(edit state, tx, team, id, new)
}

pub fn restake(edit state: State, tx: Tx, team: Str, id: Str, looks: Proposal) -> ExperimentView {
  spec stake = looks.sum(look => look.stake)
  claim if (old state).experiment(team, id) is some(was) and was.status() == :planned {
    succeeds == may_stake(old state, tx, team, stake - was.stake)
      and if succeeds {
        budget_of(state, team) == budget_of(old state, team) - (stake - was.stake)
      }
  } else {
    fails
  }

  claim if succeeds {
    state.experiment(team, id) is some(saved)
      and saved.plan == plan_of(looks)
      and result == experiment_routes.view(id, saved)
  }

  experiment_routes.restake(edit state, tx, team, id, looks)
}

pub fn cancel(edit state: State, tx: Tx, team: Str, id: Str) -> ExperimentView {
  claim if (old state).experiment(team, id) is some(was) and was.outcomes.is_empty() {
    refund = if was.is_canceled { 0 } else { was.stake }
    succeeds == has_role(old state, tx, team, :manager)
      and if succeeds {
        budget_of(state, team) == budget_of(old state, team) + refund
      }
  } else {
    fails
  }

  claim if succeeds {
    state.experiment(team, id) is some(saved)
      and saved.is_canceled
      and result == experiment_routes.view(id, saved)
  }

  experiment_routes.cancel(edit state, tx, team, id)
}

pub fn stop(edit state: State, tx: Tx, team: Str, id: Str) -> ExperimentView {
  claim if (old state).experiment(team, id) is some(was) and was.status() is :running | :stopped {
    succeeds == has_role(old state, tx, team, :manager)
  } else {
    fails
  }

  claim state.team(team) == (old state).team(team)
  claim if succeeds {
    (old state).experiment(team, id) is some(was)
      and state.experiment(team, id) is some(saved)
      and saved.status() == :stopped
      and saved.plan == was.plan
      and saved.outcomes == was.outcomes
      and result == experiment_routes.view(id, saved)
  }

  experiment_routes.stop(edit state, tx, team, id)
}

pub fn void(edit state: State, tx: Tx, team: Str, id: Str) -> ExperimentView {
  spec is_analyst = tx.role >= analyst_role and (old state).team(team) is not none
  claim if (old state).experiment(team, id) is some(was) and was.status() is :won | :voided {
    taken_back = if was.is_voided { 0 } else { was.reward }
    succeeds == (is_analyst and taken_back <= budget_of(old state, team))
      and if succeeds {
        budget_of(state, team) == budget_of(old state, team) - taken_back
      }
  } else {
    fails
  }

  // A void is never paid for by a larger grant.
  claim state.team(team)?.budget.granted == (old state).team(team)?.budget.granted
  claim if succeeds {
    (old state).experiment(team, id) is some(was)
      and state.experiment(team, id) is some(saved)
      and saved.status() == :voided
      and saved.reward == 0
      and saved.plan == was.plan
      and saved.outcomes == was.outcomes
      and result == experiment_routes.view(id, saved)
  }

  experiment_routes.void(edit state, tx, team, id)
}

pub fn report(
  edit state: State,
  tx: Tx,
  team: Str,
  id: Str,
  look: LookNumber,
  counts: Counts,
) -> VerdictView {
  spec is_pipeline = has_role(old state, tx, team, :pipeline)
  claim if (old state).experiment(team, id) is none { fails }

  // A look that's sent again costs nothing and earns nothing.
  claim if (old state).experiment(team, id) is some(was) and look <= was.outcomes.size {
    succeeds == (is_pipeline and counts == was.outcomes[look - 1].counts)
      and state.team(team) == (old state).team(team)
      and state.experiment(team, id) == some(was)
  }

  // A look that's due was paid for already, so it's taken even if the budget is empty.
  claim if (old state).experiment(team, id) is some(was) and look > was.outcomes.size {
    succeeds == (is_pipeline and was.is_due(look - 1, counts))
      and if succeeds {
        state.experiment(team, id) is some(saved)
          and saved.outcomes.size == look
          and saved.outcomes[look - 1].counts == counts
          and saved.outcomes[look - 1].p_value == counts.p_value()
          and budget_of(state, team) == budget_of(old state, team) + saved.reward
      }
  }

  claim if succeeds {
    state.team(team) is some(owner)
      and state.experiment(team, id) is some(saved)
      and look <= saved.outcomes.size
      and result == look_routes.view(owner, saved, look - 1)
  }

  look_routes.report(edit state, tx, team, id, look, counts)
}

spec fn may_see(state: State, caller: SignedIn<Text>, team: Str) -> Bool {
  state.team(team) is not none
    and (caller.role >= analyst_role or state.roles.row((team, caller.id)) is not none)
}

pub fn read_team(state: State, caller: SignedIn<Text>, team: Str) -> TeamView {
  claim succeeds == may_see(state, caller, team)
  claim if succeeds {
    state.team(team) is some(saved) and result == team_routes.view(team, saved)
  }

  team_routes.read_team(state, caller, team)
}

pub fn read_experiment(state: State, caller: SignedIn<Text>, team: Str, id: Str) -> ExperimentView {
  claim succeeds == (may_see(state, caller, team) and state.experiment(team, id) is not none)
  claim if succeeds {
    state.experiment(team, id) is some(saved) and result == experiment_routes.view(id, saved)
  }

  experiment_routes.read_experiment(state, caller, team, id)
}

pub fn read_look(
  state: State,
  caller: SignedIn<Text>,
  team: Str,
  id: Str,
  look: LookNumber,
) -> VerdictView {
  claim succeeds
    == (may_see(state, caller, team)
      and state.experiment(team, id) is some(saved)
      and look <= saved.outcomes.size)
  claim if succeeds {
    state.team(team) is some(owner)
      and state.experiment(team, id) is some(saved)
      and result == look_routes.view(owner, saved, look - 1)
  }

  look_routes.read_look(state, caller, team, id, look)
}

pub fn estimate(state: State, caller: SignedIn<Text>, team: Str, query: EstimateQuery) -> Estimate {
  claim succeeds == may_see(state, caller, team)
  claim if succeeds {
    result.visitors == query.visitors
      and result.baseline == query.baseline
      and result.stake == (query.stake else min(budget_of(state, team), 100_000))
      and result.stake <= 100_000
      and result.is_affordable == (1 <= result.stake <= budget_of(state, team))
  }

  estimate_routes.estimate(state, caller, team, query)
}

pub fn forecast(
  state: State,
  caller: SignedIn<Text>,
  team: Str,
  id: Str,
  query: ForecastQuery,
) -> Forecast {
  claim succeeds
    == (may_see(state, caller, team)
      and state.experiment(team, id) is some(saved)
      and saved.status() is :planned | :running
      and query.baseline + query.lift <= 1_000_000)
  claim if succeeds {
    rates = Rates { baseline: query.baseline, lift: query.lift }
    state.experiment(team, id) is some(saved)
      and result == forecast.of(saved.plan, saved.outcomes, rates)
  }

  forecast_routes.forecast(state, caller, team, id, query)
}

pub fn design(state: State, caller: SignedIn<Text>, team: Str, query: DesignQuery) -> Design {
  claim succeeds == (may_see(state, caller, team) and query.baseline + query.lift <= 1_000_000)
  claim if succeeds {
    result.stake == (query.stake else min(budget_of(state, team), 100_000))
      and result.is_affordable == (1 <= result.stake <= budget_of(state, team))
  }

  spec power = query.power else 800_000
  claim if succeeds {
    rates = Rates { baseline: query.baseline, lift: query.lift }
    result.looks == design.suggest(query.looks, result.stake, rates, power)?.looks
  }

  // With `stake`'s claims, this says that a manager can stake an affordable plan, for exactly what
  // it shows.
  claim if succeeds and result.looks is some(looks) {
    expected = forecast.of(plan_of(looks), [], Rates { baseline: query.baseline, lift: query.lift })
    looks.size == query.looks
      and looks.sum(look => look.stake) == result.stake
      and result.chance == some(expected.chance)
      and result.expected_visitors == some(expected.expected_visitors)
      and expected.chance >= power
  }

  design_routes.design(state, caller, team, query)
}
