// Proves that a team's budget, experiments and results make no difference to what an outsider is
// told. Each proof makes a request with and without a change to them. Nothing calls this code, and
// a new route needs a proof of its own here.
import error
import server/http { SignedIn }
import server/private_rows { Private }
import server/saved_state { Tx }
import server/store
import ./design_routes { DesignQuery }
import ./estimate_routes { EstimateQuery }
import ./evidence { Counts }
import ./experiment { Experiment }
import ./experiment_routes { ExperimentView, NewExperiment }
import ./forecast_routes { ForecastQuery }
import ./look_routes { LookNumber }
import ./member_routes
import ./paging { Listing, PageQuery }
import ./plans { Proposal }
import ./state { analyst_role, State, Team }
import ./team_routes

// Any change to one of a team's rows. None removes the row.
pub type Change = team(Private<Team>?) | experiment(Text, Private<Experiment>?)

pub data Secret { team: Text, change: Change }

fn Secret.apply(self, edit state: State) {
  match @change {
    :team(some(row)) => state.teams.put(@team, row)
    :team(none) => state.teams.remove(@team)
    :experiment(id, some(row)) => state.experiments.put((@team, id), row)
    :experiment(id, none) => state.experiments.remove((@team, id))
  }
}

// This doesn't ask access.stet, or a slip there would change the claims along with the code.
fn Secret.is_open_to(self, state: State, user: Str, rank: Int) -> Bool {
  rank >= analyst_role or state.roles.has((@team, user))
}

// A refusal can give a secret away too.
type Told<T> = replied(T) | refused(error.Error)

fn told<T>(request: fn() -> T fails error.Error) -> Told<T> {
  :replied(request() catch refusal { return :refused(refusal) })
}

fn Secret.survives_read<T: Owned>(
  self,
  edit state: State,
  caller: SignedIn<Text>,
  read: fn(State) -> T fails error.Error,
) -> ProofOnly<Bool> fails nothing {
  if @is_open_to(state, caller.id, caller.role) { return proof_only(true) }
  before = told(() => read(state))
  @apply(edit state)
  after = told(() => read(state))
  proof_only(identical(before, after))
}

// A write could also give a secret away by what it saves in another team's rows.
fn Secret.survives_write<T: Owned>(
  self,
  state: State,
  tx: Tx,
  write: fn(edit State) -> T fails error.Error,
) -> ProofOnly<Bool> fails nothing {
  if @is_open_to(state, tx.user_id, tx.role) { return proof_only(true) }

  var plain = copy state, changed = copy state

  // allow(lost-edit): The copies are only compared.
  @apply(edit changed)

  // allow(lost-edit): The copies are only compared.
  told_if_plain = told(() => write(edit plain))
  told_if_changed = told(() => write(edit changed))
  proof_only(identical(told_if_plain, told_if_changed) and agree_outside(plain, changed, @team))
}

spec fn agree_outside(one: State, other: State, team: Str) -> Bool {
  identical(one.roles, other.roles) and every key: (Text, Text) {
    if key.0 != team {
      identical(one.teams.row(key.0), other.teams.row(key.0))
        and identical(one.experiments.row(key), other.experiments.row(key))
    }
  }
}

// In each of these, `team` is the one in the path: the secret's, the caller's own or any other.
pub fn kept_from_list_teams(
  edit state: State,
  secret: Secret,
  caller: SignedIn<Text>,
  query: PageQuery,
) -> ProofOnly<Bool> {
  claim result

  secret.survives_read(edit state, caller, now => team_routes.list_teams(now, caller, query))
}

pub fn kept_from_read_team(
  edit state: State,
  secret: Secret,
  caller: SignedIn<Text>,
  team: Str,
) -> ProofOnly<Bool> {
  claim result

  secret.survives_read(edit state, caller, now => team_routes.read_team(now, caller, team))
}

pub fn kept_from_list_members(
  edit state: State,
  secret: Secret,
  caller: SignedIn<Text>,
  team: Str,
  query: PageQuery,
) -> ProofOnly<Bool> {
  claim result

  secret.survives_read(
    edit state,
    caller,
    now => member_routes.list_members(now, caller, team, query),
  )
}

pub fn kept_from_read_experiment(
  edit state: State,
  secret: Secret,
  caller: SignedIn<Text>,
  team: Str,
  id: Str,
) -> ProofOnly<Bool> {
  claim result

  secret.survives_read(
    edit state,
    caller,
    now => experiment_routes.read_experiment(now, caller, team, id),
  )
}

pub fn kept_from_read_look(
  edit state: State,
  secret: Secret,
  caller: SignedIn<Text>,
  team: Str,
  id: Str,
  look: LookNumber,
) -> ProofOnly<Bool> {
  claim result

  secret.survives_read(
    edit state,
    caller,
    now => look_routes.read_look(now, caller, team, id, look),
  )
}

pub fn kept_from_estimate(
  edit state: State,
  secret: Secret,
  caller: SignedIn<Text>,
  team: Str,
  query: EstimateQuery,
) -> ProofOnly<Bool> {
  claim result

  secret.survives_read(
    edit state,
    caller,
    now => estimate_routes.estimate(now, caller, team, query),
  )
}

pub fn kept_from_forecast(
  edit state: State,
  secret: Secret,
  caller: SignedIn<Text>,
  team: Str,
  id: Str,
  query: ForecastQuery,
) -> ProofOnly<Bool> {
  claim result

  secret.survives_read(
    edit state,
    caller,
    now => forecast_routes.forecast(now, caller, team, id, query),
  )
}

pub fn kept_from_design(
  edit state: State,
  secret: Secret,
  caller: SignedIn<Text>,
  team: Str,
  query: DesignQuery,
) -> ProofOnly<Bool> {
  claim result

  secret.survives_read(edit state, caller, now => design_routes.design(now, caller, team, query))
}

pub fn kept_from_list_experiments(
  edit state: State,
  secret: Secret,
  caller: SignedIn<Text>,
  team: Str,
  query: PageQuery,
) -> ProofOnly<Bool> {
  claim result

  // The store doesn't claim that a page stays the same when other rows of its table change. So
  // this case has `list_experiments` instead.
  if team != secret.team and secret.change is :experiment(_, _) { return proof_only(true) }

  secret.survives_read(
    edit state,
    caller,
    now => experiment_routes.list_experiments(now, caller, team, query),
  )
}

// A list has only its team's experiments, and its `next` is the one that the store made. The store
// is given no other team's rows to make it from, as `Viewer.page` requires.
pub fn list_experiments(
  state: State,
  caller: SignedIn<Text>,
  team: Str,
  query: PageQuery,
) -> Listing<ExperimentView> {
  // `State.rules` keeps this true.
  spec is_filed = every key: (Text, Text) {
    if state.experiments.row(key) is some(row) { row.owner == key.0 }
  }

  claim if succeeds and is_filed {
    every item in result.items {
      state.experiment(team, item.id) is some(saved)
        and item == experiment_routes.view(item.id, saved)
    }
  }

  claim if succeeds {
    any store.Iter<(Text, Text), Private<Experiment>>.page<ExperimentView>(
      _, from, limit, _, _,
    ) returned page {
      from == query.from
        and limit == query.size()
        and result.items == page.items
        and result.next == page.next
    }
  }

  experiment_routes.list_experiments(state, caller, team, query)
}

// The other writes are only for analysts, who may see every team.
pub fn kept_from_stake(
  state: State,
  secret: Secret,
  tx: Tx,
  team: Str,
  id: Str,
  new: NewExperiment,
) -> ProofOnly<Bool> {
  claim result

  secret.survives_write(
    state,
    tx,
    (edit now) => experiment_routes.stake(edit now, tx, team, id, new),
  )
}

pub fn kept_from_restake(
  state: State,
  secret: Secret,
  tx: Tx,
  team: Str,
  id: Str,
  looks: Proposal,
) -> ProofOnly<Bool> {
  claim result

  secret.survives_write(
    state,
    tx,
    (edit now) => experiment_routes.restake(edit now, tx, team, id, looks),
  )
}

pub fn kept_from_cancel(
  state: State,
  secret: Secret,
  tx: Tx,
  team: Str,
  id: Str,
) -> ProofOnly<Bool> {
  claim result

  secret.survives_write(state, tx, (edit now) => experiment_routes.cancel(edit now, tx, team, id))
}

pub fn kept_from_stop(state: State, secret: Secret, tx: Tx, team: Str, id: Str) -> ProofOnly<Bool> {
  claim result

  secret.survives_write(state, tx, (edit now) => experiment_routes.stop(edit now, tx, team, id))
}

pub fn kept_from_void(state: State, secret: Secret, tx: Tx, team: Str, id: Str) -> ProofOnly<Bool> {
  claim result

  secret.survives_write(state, tx, (edit now) => experiment_routes.void(edit now, tx, team, id))
}

pub fn kept_from_report(
  state: State,
  secret: Secret,
  tx: Tx,
  team: Str,
  id: Str,
  look: LookNumber,
  counts: Counts,
) -> ProofOnly<Bool> {
  claim result

  secret.survives_write(
    state,
    tx,
    (edit now) => look_routes.report(edit now, tx, team, id, look, counts),
  )
}
