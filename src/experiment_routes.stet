// The routes by which managers stake on experiments, and analysts void their false wins.
import json { Json }
import server/http { Created, Reply, Request, Response, SignedIn }
import server/saved_state { Tx }
import server/verbs { Verbs }
import ./access { Viewer }
import ./books
import ./experiment { Experiment, Refusal, Status, Verdict }
import ./names { NewName }
import ./paging { Listing, PageQuery }
import ./plans { plan_of, Proposal }
import ./queries
import ./state { database, State }

pub fn add_routes(edit router: http.Router<Text>) {
  router.write("POST /teams/:team/experiments", handle_stake)
  router.read("GET /teams/:team/experiments", handle_list_experiments)
  router.read("GET /teams/:team/experiments/:id", handle_read_experiment)
  router.write("PUT /teams/:team/experiments/:id/looks", handle_restake)
  router.write("POST /teams/:team/experiments/:id/cancel", handle_cancel)
  router.write("POST /teams/:team/experiments/:id/stop", handle_stop)
  router.write("POST /teams/:team/experiments/:id/void", handle_void)
}

pub data LookView { look: Int, visitors: Int, stake: Int, verdict: Verdict? }
LookView is Json { writes_null = true }

pub data ExperimentView is Json {
  id: Text,
  name: Text,
  status: Status,
  stake: Int,
  reward: Int,
  looks: List<LookView>,
}

pub fn view(id: Str, shown: Experiment) -> ExperimentView {
  claim result.id == id and result.name == shown.name and result.status == shown.status()
  claim result.stake == shown.stake and result.reward == shown.reward
  claim result.looks.size == shown.plan.size
  claim every i, look in result.looks {
    look.look == i + 1
      and look.visitors == shown.plan[i].visitors
      and look.stake == shown.plan[i].stake
      and if i < shown.outcomes.size {
        look.verdict == some(shown.verdict(i))
      } else {
        look.verdict is none
      }
  }

  looks = List.filled_by(shown.plan.size, i => {
    verdict = if i < shown.outcomes.size { some(shown.verdict(i)) } else { none }
    LookView { look: i + 1, visitors: shown.plan[i].visitors, stake: shown.plan[i].stake, verdict }
  })

  ExperimentView {
    id,
    name: shown.name,
    status: shown.status(),
    stake: shown.stake,
    reward: shown.reward,
    looks,
  }
}

pub data NewExperiment is Json { name: NewName, looks: Proposal }

fn handle_stake(
  caller: SignedIn<Text>,
  request: Request,
  team: Str,
  new: NewExperiment,
) -> Response {
  database.write(request, caller, (state, tx) => {
    id = tx.new_id()
    Created(stake(edit state, tx, team, id, new)).respond()
  })
}

pub fn stake(edit state: State, tx: Tx, team: Str, id: Str, new: NewExperiment) -> ExperimentView {
  manager = access.member_for(state, tx, team, :manager)
  staked = Experiment(new.name, plan_of(new.looks), access.team(state, manager).reward_percent)
  books.add(edit state, manager, id, staked)
  view(id, staked)
}

fn handle_list_experiments(
  caller: SignedIn<Text>,
  request: Request,
  team: Str,
  query: PageQuery,
) -> Listing<ExperimentView> {
  queries.refuse_unknown(request, query)
  database.read(request, state => list_experiments(state, caller, team, query))
}

pub fn list_experiments(
  state: State,
  caller: SignedIn<Text>,
  team: Str,
  query: PageQuery,
) -> Listing<ExperimentView> {
  viewer = access.viewer_for(state, caller, team)
  rows = state.experiments.all().under(viewer.team_id())
  page = viewer.page(rows, query, ((_, id), stored) => view(id, viewer.open(stored)))
  Listing { items: page.items, next: page.next }
}

fn handle_read_experiment(
  caller: SignedIn<Text>,
  request: Request,
  team: Str,
  id: Str,
) -> ExperimentView {
  database.read(request, state => read_experiment(state, caller, team, id))
}

pub fn read_experiment(state: State, caller: SignedIn<Text>, team: Str, id: Str) -> ExperimentView {
  view(id, access.experiment(state, access.viewer_for(state, caller, team), id))
}

data NewPlan is Json { looks: Proposal }

fn handle_restake(
  caller: SignedIn<Text>,
  request: Request,
  team: Str,
  id: Str,
  new: NewPlan,
) -> Response {
  database.write(request, caller, (state, tx) => {
    http.json_of(200, restake(edit state, tx, team, id, new.looks))
  })
}

pub fn restake(edit state: State, tx: Tx, team: Str, id: Str, looks: Proposal) -> ExperimentView {
  manager = access.member_for(state, tx, team, :manager)
  change(edit state, manager, id, (edit staked) => staked.restake(plan_of(looks)))
}

// A canceled experiment stays in the team's list, so that an analyst can see it was planned.
fn handle_cancel(caller: SignedIn<Text>, request: Request, team: Str, id: Str) -> Response {
  database.write(request, caller, (state, tx) => {
    http.json_of(200, cancel(edit state, tx, team, id))
  })
}

pub fn cancel(edit state: State, tx: Tx, team: Str, id: Str) -> ExperimentView {
  manager = access.member_for(state, tx, team, :manager)
  change(edit state, manager, id, (edit staked) => staked.cancel())
}

fn handle_stop(caller: SignedIn<Text>, request: Request, team: Str, id: Str) -> Response {
  database.write(request, caller, (state, tx) => {
    http.json_of(200, stop(edit state, tx, team, id))
  })
}

pub fn stop(edit state: State, tx: Tx, team: Str, id: Str) -> ExperimentView {
  manager = access.member_for(state, tx, team, :manager)
  change(edit state, manager, id, (edit running) => running.stop())
}

fn handle_void(caller: SignedIn<Text>, request: Request, team: Str, id: Str) -> Response {
  database.write(request, caller, (state, tx) => {
    http.json_of(200, void(edit state, tx, team, id))
  })
}

pub fn void(edit state: State, tx: Tx, team: Str, id: Str) -> ExperimentView {
  analyst = access.analyst_for(state, tx, team)
  change(edit state, analyst, id, (edit won) => won.void())
}

// Edits a saved experiment, and saves it along with what that does to the team's budget.
fn change(
  edit state: State,
  writer: Viewer,
  id: Str,
  make_edit: fn(edit Experiment) fails Refusal,
) -> ExperimentView {
  var changed = access.experiment(state, writer, id)
  make_edit(edit changed) catch refusal { fail refusal.to_error() }
  books.update(edit state, writer, id, changed)
  view(id, changed)
}
