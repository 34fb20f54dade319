// How an experiment is likely to end. Asking is free.
import error
import server/http { Request, SignedIn }
import server/verbs { Verbs }
import ./access
import ./evidence { Chance }
import ./forecast { Forecast }
import ./queries
import ./state { database, State }

pub fn add_routes(edit router: http.Router<Text>) {
  router.read("GET /teams/:team/experiments/:id/forecast", handle_forecast)
}

pub data ForecastQuery is http.Query { baseline: Chance, lift: Chance }

fn handle_forecast(
  caller: SignedIn<Text>,
  request: Request,
  team: Str,
  id: Str,
  query: ForecastQuery,
) -> Forecast {
  queries.refuse_unknown(request, query)
  database.read(request, state => forecast(state, caller, team, id, query))
}

pub fn forecast(
  state: State,
  caller: SignedIn<Text>,
  team: Str,
  id: Str,
  query: ForecastQuery,
) -> Forecast {
  rates = queries.checked_rates(query.baseline, query.lift)
  tested = access.experiment(state, access.viewer_for(state, caller, team), id)
  if tested.status() is not (:planned | :running) {
    fail error.conflict("The experiment has finished.", code: "finished")
  }

  forecast.of(tested.plan, tested.outcomes, rates)
}
