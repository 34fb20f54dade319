// How many visitors a test with peeks needs. Asking is free.
import json { Json }
import server/http { Request, SignedIn }
import server/verbs { Verbs }
import ./access
import ./design { LookCount }
import ./estimate_routes { is_affordable, largest_stake, NewStake }
import ./evidence { Chance, million }
import ./experiment { Proposal }
import ./forecast { checked_rates }
import ./queries
import ./state { database, State }

pub fn add_routes(edit router: http.Router<Text>) { router.read("GET /teams/:team/design", show) }

pub type Lift = Int where 1 <= it <= million
pub type Power = Int where 500_000 <= it <= 990_000

pub data Goal is http.Query {
  baseline: Chance,
  lift: Lift,
  looks: LookCount,
  power: Power?,
  stake: NewStake?,
}

pub data Design {
  stake: Int,
  is_affordable: Bool,
  looks: Proposal?,
  chance: Int?,
  expected_visitors: Int?,
}

Design is Json { writes_null = true }

fn show(caller: SignedIn<Text>, request: Request, team: Str, goal: Goal) -> Design {
  queries.refuse_unknown(request, goal)
  database.read(request, state => answer(state, caller, team, goal))
}

pub fn answer(state: State, caller: SignedIn<Text>, team: Str, goal: Goal) -> Design {
  rates = checked_rates(goal.baseline, goal.lift)
  funds = access.team(state, access.viewer_for(state, caller, team)).budget
  stake = goal.stake else largest_stake(funds)
  found = design.suggest(goal.looks, stake, rates, goal.power else 800_000)
  Design {
    stake,
    is_affordable: is_affordable(funds, stake),
    looks: found?.looks,
    chance: found?.forecast.chance,
    expected_visitors: found?.forecast.expected_visitors,
  }
}
