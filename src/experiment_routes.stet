// The routes by which managers stake on experiments, and analysts void their false wins.
import error
import json { Json }
import server/http { Created, Reply, Request, Response, SignedIn }
import server/saved_state { Tx }
import server/verbs { Verbs }
import ./access
import ./books
import ./experiment { Experiment, NewName, plan_of, Proposal, Status, Verdict }
import ./paging { Listing, Wanted }
import ./queries
import ./state { database, State }

pub fn add_routes(edit router: http.Router<Text>) {
  router.write("POST /teams/:team/experiments", create)
  router.read("GET /teams/:team/experiments", list)
  router.read("GET /teams/:team/experiments/:id", show)
  router.write("PUT /teams/:team/experiments/:id/looks", restake)
  router.write("POST /teams/:team/experiments/:id/cancel", cancel)
  router.write("POST /teams/:team/experiments/:id/stop", stop)
  router.write("POST /teams/:team/experiments/:id/void", void)
}

pub data LookView { look: Int, visitors: Int, stake: Int, verdict: Verdict? }
LookView is Json { writes_null = true }

pub data ExperimentView is Json {
  id: Text,
  name: Text,
  status: Status,
  stake: Int,
  reward: Int,
  looks: List<LookView>,
}

pub fn view(id: Str, shown: Experiment) -> ExperimentView {
  claim result.id == id and result.name == shown.name and result.status == shown.status()
  claim result.stake == shown.stake and result.reward == shown.reward
  claim result.looks.size == shown.plan.size
  claim every i, look in result.looks {
    look.look == i + 1
      and look.visitors == shown.plan[i].visitors
      and look.stake == shown.plan[i].stake
      and if i < shown.outcomes.size {
        look.verdict == some(shown.verdict(i))
      } else {
        look.verdict is none
      }
  }

  looks = List.filled_by(shown.plan.size, i => {
    verdict = if i < shown.outcomes.size { some(shown.verdict(i)) } else { none }
    LookView { look: i + 1, visitors: shown.plan[i].visitors, stake: shown.plan[i].stake, verdict }
  })

  ExperimentView {
    id,
    name: shown.name,
    status: shown.status(),
    stake: shown.stake,
    reward: shown.reward,
    looks,
  }
}

pub data NewExperiment is Json { name: NewName, looks: Proposal }

fn create(caller: SignedIn<Text>, request: Request, team: Str, new: NewExperiment) -> Response {
  database.write(request, caller, (state, tx) => {
    id = tx.new_id()
    Created(add_stake(edit state, tx, team, id, new)).respond()
  })
}

pub fn add_stake(
  edit state: State,
  tx: Tx,
  team: Str,
  id: Str,
  new: NewExperiment,
) -> ExperimentView {
  manager = access.writer_for(state, tx, team)
  manager.must_be(:manager)
  staked = Experiment(new.name, plan_of(new.looks), access.team(state, manager).reward_percent)
  books.add(edit state, manager, id, staked)
  view(id, staked)
}

fn list(
  caller: SignedIn<Text>,
  request: Request,
  team: Str,
  wanted: Wanted,
) -> Listing<ExperimentView> {
  queries.refuse_unknown(request, wanted)
  database.read(request, state => read_page(state, caller, team, wanted))
}

pub fn read_page(
  state: State,
  caller: SignedIn<Text>,
  team: Str,
  wanted: Wanted,
) -> Listing<ExperimentView> {
  viewer = access.viewer_for(state, caller, team)
  rows = state.experiments.all().under(viewer.team_id())
  page = viewer.page(rows, wanted, ((_, id), stored) => view(id, viewer.open(stored)))
  Listing { items: page.items, next: page.next }
}

fn show(caller: SignedIn<Text>, request: Request, team: Str, id: Str) -> ExperimentView {
  database.read(request, state => read_one(state, caller, team, id))
}

pub fn read_one(state: State, caller: SignedIn<Text>, team: Str, id: Str) -> ExperimentView {
  view(id, access.experiment(state, access.viewer_for(state, caller, team), id))
}

data NewPlan is Json { looks: Proposal }

fn restake(caller: SignedIn<Text>, request: Request, team: Str, id: Str, new: NewPlan) -> Response {
  database.write(request, caller, (state, tx) => {
    http.json_of(200, change_stake(edit state, tx, team, id, new.looks))
  })
}

pub fn change_stake(
  edit state: State,
  tx: Tx,
  team: Str,
  id: Str,
  looks: Proposal,
) -> ExperimentView {
  manager = access.writer_for(state, tx, team)
  manager.must_be(:manager)
  var changed = access.experiment(state, manager, id)
  changed.restake(plan_of(looks)) catch refusal { fail refusal.to_error() }
  books.update(edit state, manager, id, changed)
  view(id, changed)
}

// A canceled experiment stays in the team's list, so that an analyst can see it was planned.
fn cancel(caller: SignedIn<Text>, request: Request, team: Str, id: Str) -> Response {
  database.write(request, caller, (state, tx) => {
    http.json_of(200, return_stake(edit state, tx, team, id))
  })
}

pub fn return_stake(edit state: State, tx: Tx, team: Str, id: Str) -> ExperimentView {
  manager = access.writer_for(state, tx, team)
  manager.must_be(:manager)
  var changed = access.experiment(state, manager, id)
  changed.cancel() catch refusal { fail refusal.to_error() }
  books.update(edit state, manager, id, changed)
  view(id, changed)
}

fn stop(caller: SignedIn<Text>, request: Request, team: Str, id: Str) -> Response {
  database.write(request, caller, (state, tx) => {
    http.json_of(200, end_early(edit state, tx, team, id))
  })
}

pub fn end_early(edit state: State, tx: Tx, team: Str, id: Str) -> ExperimentView {
  manager = access.writer_for(state, tx, team)
  manager.must_be(:manager)
  var changed = access.experiment(state, manager, id)
  changed.stop() catch refusal { fail refusal.to_error() }
  books.update(edit state, manager, id, changed)
  view(id, changed)
}

fn void(caller: SignedIn<Text>, request: Request, team: Str, id: Str) -> Response {
  database.write(request, caller, (state, tx) => {
    http.json_of(200, take_reward_back(edit state, tx, team, id))
  })
}

pub fn take_reward_back(edit state: State, tx: Tx, team: Str, id: Str) -> ExperimentView {
  analyst = access.analyst_for(state, tx, team)
  var changed = access.experiment(state, analyst, id)

  // The team may have staked its reward again, and a budget never goes below zero.
  if changed.reward > access.team(state, analyst).budget.available() {
    fail error.conflict(
      "The team's budget doesn't cover the reward to take back. Raise its grant first.",
      code: "over_budget",
    )
  }

  changed.void() catch refusal { fail refusal.to_error() }
  books.update(edit state, analyst, id, changed)
  view(id, changed)
}
