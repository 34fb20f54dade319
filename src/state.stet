// The stored data, and the rules that every change to it follows.
import server/private_rows { Private }
import server/saved_state { Tx }
import server/store
import ./budget { Budget }
import ./experiment { Experiment, is_legible, max_stake, Name, RewardPercent }

// The account role of analysts, who oversee every team. Everyone else has role 0.
pub const analyst_role = 1

const max_experiments_per_team = 100_000

pub data Team { name: Name, budget: Budget, reward_percent: RewardPercent }

// A member has one role in a team at a time, so only an analyst can let whoever staked on a test
// report its results.
pub type Role = manager | pipeline

pub data RoleIndexes { member: store.Index<Text> }

pub RoleIndexes is store.Indexes<(Text, Text), Role> {
  fn add_keys(edit self, key: (Text, Text), _role: Role) { @member.add(key.1) }
}

// The owner of each `Private` row is the id of its team.
pub type State {
  pub teams: store.Table<Text, Private<Team>> = store.Table(),
  // By team and member.
  pub roles: store.Table<(Text, Text), Role, store.InMemory, RoleIndexes> = store.Table(),
  // By team and id.
  pub experiments: store.Table<(Text, Text), Private<Experiment>> = store.Table(),
}

pub State is store.Tables

pub const database = saved_state.Database<State>.new()

// The rules look at every team's rows. Nothing else may call this, as a claim in main.stet says.
fn open<T>(stored: Private<T>) -> read T {
  claim never panics

  stored.read(private_rows.read_as(stored.owner)) else panic("an owner can read their own row")
}

// Claims read the tables through these. They're never run, so they can't show anyone a row.
pub spec fn State.team(self, id: Str) -> Team? { open(try @teams.row(id)) }

pub spec fn State.experiment(self, team: Str, id: Str) -> Experiment? {
  open(try @experiments.row((team, id)))
}

// The proof that the books balance needs these two to be named, and known to return.
fn cost_of(row: Private<Experiment>) -> Int {
  claim never panics
  claim terminates

  open(row).cost()
}

fn spent_by(row: Private<Team>) -> Int {
  claim never panics
  claim terminates

  open(row).budget.spent
}

// Whether each team's spending has moved by just the change in what its experiments cost.
pub fn State.balances_since(self, before: State) -> Bool {
  @experiments.totals_match(
    before.experiments,
    key: row => row.owner,
    amount: row => cost_of(row),
    totals: @teams,
    totals_before: before.teams,
    total: row => spent_by(row),
  )
}

fn keeps_grant(was: Private<Team>?, now: Private<Team>?) -> Bool {
  (earlier, later) = (open(was else return false), open(now else return false))
  later.budget.granted == earlier.budget.granted
}

fn keeps_reward_percent(was: Private<Team>?, now: Private<Team>?) -> Bool {
  (earlier, later) = (open(was else return true), open(now else return false))
  later.reward_percent == earlier.reward_percent
}

// A new experiment takes its team's percentage, and any other keeps the one that it had.
fn has_team_percent(
  team: Private<Team>?,
  was: Private<Experiment>?,
  now: Private<Experiment>?,
) -> Bool {
  percent = open(now else return true).reward_percent
  if was is some(earlier) { return percent == open(earlier).reward_percent }
  percent == open(team else return false).reward_percent
}

// A name that was saved before there was this rule may stay as it is.
fn is_fit_name(was: Str?, now: Str?) -> Bool { now == was or is_legible(now else return true) }

fn team_name(stored: Private<Team>?) -> Str? { open(try stored).name }

fn experiment_name(stored: Private<Experiment>?) -> Str? { open(try stored).name }

fn is_canceled(stored: Private<Experiment>?) -> Bool {
  stored is some(row) and open(row).is_canceled
}

fn is_stopped(stored: Private<Experiment>?) -> Bool { stored is some(row) and open(row).is_stopped }

fn is_voided(stored: Private<Experiment>?) -> Bool { stored is some(row) and open(row).is_voided }

fn result_count(stored: Private<Experiment>?) -> Int {
  if stored is some(row) { open(row).outcomes.size } else { 0 }
}

fn keeps_stake(was: Private<Experiment>?, now: Private<Experiment>?) -> Bool {
  (earlier, later) = (open(was else return false), open(now else return false))
  later.plan == earlier.plan
    and later.is_canceled == earlier.is_canceled
    and later.reward_percent == earlier.reward_percent
}

// A plan that was bought before there was a ceiling may stay as it is.
fn is_within_ceiling(was: Private<Experiment>?, now: Private<Experiment>?) -> Bool {
  later = open(now else return true)
  later.stake <= max_stake or (was is some(earlier) and open(earlier).plan == later.plan)
}

fn keeps_results(was: Private<Experiment>?, now: Private<Experiment>?) -> Bool {
  (earlier, later) = (open(was else return false), open(now else return false))
  later.outcomes.first_items(earlier.outcomes.size) == earlier.outcomes
}

// Whether an experiment that's stopped, now or before, is left stopped and otherwise as it was.
fn stands_still(was: Private<Experiment>?, now: Private<Experiment>?) -> Bool {
  if not is_stopped(was) and not is_stopped(now) { return true }
  (earlier, later) = (open(was else return false), open(now else return false))
  later.is_stopped and later.outcomes == earlier.outcomes and later.cost() == earlier.cost()
}

// Whether an experiment that's voided, now or before, is left voided with the results that it had.
// Its type says that it then has a win and no reward.
fn stays_voided(was: Private<Experiment>?, now: Private<Experiment>?) -> Bool {
  if not is_voided(was) and not is_voided(now) { return true }
  (earlier, later) = (open(was else return false), open(now else return false))
  later.is_voided and later.outcomes == earlier.outcomes
}

pub State is saved_state.Stored {
  keeps_members = true

  // This runs after every change, whichever route made it. If a rule is broken, nothing is saved.
  fn rules(before: State, after: State, edit tx: Tx) {
    // A new table won't compile until it's listed here.
    State { teams, roles, experiments } = after
    is_analyst = tx.role >= analyst_role

    by_analyst =
      teams.all_changes(before.teams, (_, was, now) => is_analyst or keeps_grant(was, now))

    kept_by_analyst = tx.keeps_rule("only an analyst grants budget", by_analyst)
    proved require kept_by_analyst

    appointed = roles.all_changes(before.roles, (_, _, _) => is_analyst)
    kept_appointed = tx.keeps_rule("only an analyst gives or takes a role", appointed)
    proved require kept_appointed

    balanced = after.balances_since(before)
    kept_balanced = tx.keeps_rule("a team has spent what its experiments cost", balanced)
    proved require kept_balanced

    by_manager = experiments.all_changes(before.experiments, ((team, _), was, now) => {
      before.roles.get((team, tx.user_id)) == some(:manager) or keeps_stake(was, now)
    })

    kept_by_manager = tx.keeps_rule("only a team's manager sets a stake", by_manager)
    proved require kept_by_manager

    capped =
      experiments.all_changes(before.experiments, (_, was, now) => is_within_ceiling(was, now))
    kept_capped = tx.keeps_rule("a new stake is at most 10%", capped)
    proved require kept_capped

    by_pipeline = experiments.all_changes(before.experiments, ((team, _), was, now) => {
      before.roles.get((team, tx.user_id)) == some(:pipeline)
        or result_count(now) == result_count(was)
    })

    kept_by_pipeline = tx.keeps_rule("only a team's pipeline reports results", by_pipeline)
    proved require kept_by_pipeline

    stake_locked = experiments.all_changes(before.experiments, (_, was, now) => {
      result_count(was) == 0 or keeps_stake(was, now)
    })

    kept_stake_locked = tx.keeps_rule("a stake is locked once it has results", stake_locked)
    proved require kept_stake_locked

    results_final = experiments.all_changes(before.experiments, (_, was, now) => {
      result_count(was) == 0 or keeps_results(was, now)
    })

    kept_results_final = tx.keeps_rule("a result is never changed or removed", results_final)
    proved require kept_results_final

    // Roles go by a row's key and the books by its owner, so otherwise one team could be charged
    // for another's experiment.
    filed = teams.all_changes(
      before.teams,
      (team, _, now) => now is none or now?.owner == some(team),
    )
      and experiments.all_changes(
        before.experiments,
        ((team, _), _, now) => now is none or now?.owner == some(team),
      )

    kept_filed = tx.keeps_rule("a row is kept under its own team", filed)
    proved require kept_filed

    never_deleted = teams.all_changes(before.teams, (_, _, now) => now is not none)
      and experiments.all_changes(before.experiments, (_, _, now) => now is not none)

    kept_never_deleted = tx.keeps_rule("teams and experiments are never deleted", never_deleted)
    proved require kept_never_deleted

    percent_fixed = teams.all_changes(before.teams, (_, was, now) => keeps_reward_percent(was, now))
    kept_percent_fixed = tx.keeps_rule("a team's reward percentage is fixed", percent_fixed)
    proved require kept_percent_fixed

    own_percent = experiments.all_changes(before.experiments, ((team, _), was, now) => {
      has_team_percent(teams.get(team), was, now)
    })

    kept_own_percent = tx.keeps_rule("an experiment has its team's reward percentage", own_percent)
    proved require kept_own_percent

    stays_canceled = experiments.all_changes(before.experiments, (_, was, now) => {
      not is_canceled(was) or is_canceled(now)
    })

    kept_stays_canceled = tx.keeps_rule("a canceled experiment stays canceled", stays_canceled)
    proved require kept_stays_canceled

    stopped_by_manager = experiments.all_changes(before.experiments, ((team, _), was, now) => {
      before.roles.get((team, tx.user_id)) == some(:manager) or is_stopped(now) == is_stopped(was)
    })

    kept_stopped_by_manager =
      tx.keeps_rule("only a team's manager stops a test", stopped_by_manager)
    proved require kept_stopped_by_manager

    still = experiments.all_changes(before.experiments, (_, was, now) => stands_still(was, now))
    kept_still = tx.keeps_rule("a stopped experiment stays as it was", still)
    proved require kept_still

    voided_by_analyst = experiments.all_changes(before.experiments, (_, was, now) => {
      is_analyst or is_voided(now) == is_voided(was)
    })

    kept_voided_by_analyst = tx.keeps_rule("only an analyst voids a win", voided_by_analyst)
    proved require kept_voided_by_analyst

    void_final =
      experiments.all_changes(before.experiments, (_, was, now) => stays_voided(was, now))
    kept_void_final = tx.keeps_rule("a voided experiment stays voided", void_final)
    proved require kept_void_final

    legible = teams.all_changes(
      before.teams,
      (_, was, now) => is_fit_name(team_name(was), team_name(now)),
    )
      and experiments.all_changes(before.experiments, (_, was, now) => {
        is_fit_name(experiment_name(was), experiment_name(now))
      })

    kept_legible = tx.keeps_rule("a new name is legible", legible)
    proved require kept_legible

    // An honest request can break this one, so it has a message, which is sent with a 409.
    within_quota = experiments.all_changes(before.experiments, ((team, _), _, _) => {
      experiments.count_under(team) <= max_experiments_per_team
    })

    tx.guard_rule(
      "a team's experiments are within its quota",
      within_quota,
      message: "The team has too many experiments.",
    )
  }
}
