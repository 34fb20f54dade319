// How many visitors a test with peeks needs. Asking is free.
import json { Json }
import server/http { Request, SignedIn }
import server/verbs { Verbs }
import ./access
import ./design
import ./evidence { Chance, million }
import ./plans { LookCount, NewStake, Proposal }
import ./queries
import ./state { database, State }

pub fn add_routes(edit router: http.Router<Text>) {
  router.read("GET /teams/:team/design", handle_design)
}

pub type Lift = Int where 1 <= it <= million
pub type Power = Int where 500_000 <= it <= 990_000

pub data DesignQuery is http.Query {
  baseline: Chance,
  lift: Lift,
  looks: LookCount,
  power: Power?,
  stake: NewStake?,
}

pub data Design {
  stake: Int,
  is_affordable: Bool,
  looks: Proposal?,
  chance: Int?,
  expected_visitors: Int?,
}

Design is Json { writes_null = true }

fn handle_design(
  caller: SignedIn<Text>,
  request: Request,
  team: Str,
  query: DesignQuery,
) -> Design {
  queries.refuse_unknown(request, query)
  database.read(request, state => design(state, caller, team, query))
}

pub fn design(state: State, caller: SignedIn<Text>, team: Str, query: DesignQuery) -> Design {
  rates = queries.checked_rates(query.baseline, query.lift)
  funds = access.team(state, access.viewer_for(state, caller, team)).budget
  stake = query.stake else funds.largest_stake()
  found = design.suggest(query.looks, stake, rates, query.power else 800_000)
  Design {
    stake,
    is_affordable: funds.is_affordable(stake),
    looks: found?.looks,
    chance: found?.forecast.chance,
    expected_visitors: found?.forecast.expected_visitors,
  }
}
