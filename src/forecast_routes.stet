// How an experiment is likely to end. Asking is free.
import error
import server/http { Request, SignedIn }
import server/verbs { Verbs }
import ./access
import ./evidence { Chance }
import ./forecast { checked_rates, Forecast }
import ./queries
import ./state { database, State }

pub fn add_routes(edit router: http.Router<Text>) {
  router.read("GET /teams/:team/experiments/:id/forecast", show)
}

pub data Guess is http.Query { baseline: Chance, lift: Chance }

fn show(caller: SignedIn<Text>, request: Request, team: Str, id: Str, guess: Guess) -> Forecast {
  queries.refuse_unknown(request, guess)
  database.read(request, state => answer(state, caller, team, id, guess))
}

pub fn answer(state: State, caller: SignedIn<Text>, team: Str, id: Str, guess: Guess) -> Forecast {
  rates = checked_rates(guess.baseline, guess.lift)
  tested = access.experiment(state, access.viewer_for(state, caller, team), id)
  if tested.status() is not (:planned | :running) {
    fail error.conflict("The experiment has finished.", code: "finished")
  }

  forecast.of(tested.plan, tested.outcomes, rates)
}
