// The route that says what another test could detect. Asking is free.
import server/http { Request, SignedIn }
import server/verbs { Verbs }
import ./access
import ./estimate { Estimate }
import ./evidence { Chance, Visitors }
import ./plans { NewStake }
import ./queries
import ./state { database, State }

pub fn add_routes(edit router: http.Router<Text>) {
  router.read("GET /teams/:team/estimate", handle_estimate)
}

pub data EstimateQuery is http.Query { visitors: Visitors, baseline: Chance, stake: NewStake? }

fn handle_estimate(
  caller: SignedIn<Text>,
  request: Request,
  team: Str,
  query: EstimateQuery,
) -> Estimate {
  queries.refuse_unknown(request, query)
  database.read(request, state => estimate(state, caller, team, query))
}

pub fn estimate(state: State, caller: SignedIn<Text>, team: Str, query: EstimateQuery) -> Estimate {
  funds = access.team(state, access.viewer_for(state, caller, team)).budget
  stake = query.stake else funds.largest_stake()
  estimate.of(funds, query.visitors, query.baseline, stake)
}
