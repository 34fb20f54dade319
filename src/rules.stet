// The rules that every change to the State follows, by subject. Each comment's number is that of
// the rule in NOTES.md which the lines under it keep.
//
// `keeps_rule` guards a rule as the server runs, and the `proved require` after it has it proved
// for every route.
//
// A rule sees each row that changed, as it `was` and as it is `now`. `was` is none for a new row,
// and `now` for a deleted one. Every `is_`, `has_` and `keeps_` helper is false if a row that it's
// given is missing, so a rule that lets a new or a deleted row through says so itself.
part of state

pub State is saved_state.Stored {
  keeps_members = true

  // This runs after every change, whichever route made it. If a rule is broken, nothing is saved.
  fn rules(before: State, after: State, edit tx: Tx) {
    // A new table won't compile until it's listed here, so give it rules when you list it.
    State { teams: _, roles: _, experiments: _ } = after

    // Rule 2. One rule has to stay in this function, since without a `proved require` of its own
    // it would have to prove the others itself, and couldn't leave them to the routes.
    balanced = after.balances_since(before)
    kept_balanced = tx.keeps_rule("a team has spent what its experiments cost", balanced)
    proved require kept_balanced

    check_roles(before, after, edit tx)
    check_rows(before, after, edit tx)
    check_rewards(before, after, edit tx)
    check_stakes(before, after, edit tx)
    check_results(before, after, edit tx)
    check_endings(before, after, edit tx)
  }
}

// ## The books

// Whether each team's spending has moved by just the change in what its experiments cost.
pub fn State.balances_since(self, before: State) -> Bool {
  @experiments.totals_match(
    before.experiments,
    key: row => row.owner,
    amount: row => cost_of(row),
    totals: @teams,
    totals_before: before.teams,
    total: row => spent_by(row),
  )
}

// The proof that the books balance needs these two to be named, and known to return.
fn cost_of(row: Private<Experiment>) -> Int {
  claim never panics
  claim terminates

  open(row).cost()
}

fn spent_by(row: Private<Team>) -> Int {
  claim never panics
  claim terminates

  open(row).budget.spent
}

// ## Roles

fn check_roles(before: State, after: State, edit tx: Tx) {
  is_analyst = tx.role >= analyst_role

  // Rule 7, for all of these.
  granted =
    after.teams.all_changes(before.teams, (_, was, now) => { is_analyst or keeps_grant(was, now) })

  kept_granted = tx.keeps_rule("only an analyst grants budget", granted)
  proved require kept_granted

  appointed = after.roles.all_changes(before.roles, (_, _, _) => is_analyst)
  kept_appointed = tx.keeps_rule("only an analyst gives or takes a role", appointed)
  proved require kept_appointed

  staked = after.experiments.all_changes(before.experiments, ((team, _), was, now) => {
    before.roles.get((team, tx.user_id)) == some(:manager) or keeps_stake(was, now)
  })

  kept_staked = tx.keeps_rule("only a team's manager sets a stake", staked)
  proved require kept_staked

  reported = after.experiments.all_changes(before.experiments, ((team, _), was, now) => {
    before.roles.get((team, tx.user_id)) == some(:pipeline)
      or result_count(now) == result_count(was)
  })

  kept_reported = tx.keeps_rule("only a team's pipeline reports results", reported)
  proved require kept_reported

  stopped = after.experiments.all_changes(before.experiments, ((team, _), was, now) => {
    before.roles.get((team, tx.user_id)) == some(:manager) or is_stopped(now) == is_stopped(was)
  })

  kept_stopped = tx.keeps_rule("only a team's manager stops a test", stopped)
  proved require kept_stopped

  voided = after.experiments.all_changes(before.experiments, (_, was, now) => {
    is_analyst or is_voided(now) == is_voided(was)
  })

  kept_voided = tx.keeps_rule("only an analyst voids a win", voided)
  proved require kept_voided
}

fn keeps_grant(was: Private<Team>?, now: Private<Team>?) -> Bool {
  (earlier, later) = (open(was else return false), open(now else return false))
  later.budget.granted == earlier.budget.granted
}

// ## Rows and their names

const max_experiments_per_team = 100_000

fn check_rows(before: State, after: State, edit tx: Tx) {
  // Rules 2 and 7. Roles go by a row's key and the books by its owner, so otherwise one team could
  // be charged for another's experiment.
  teams_filed = after.teams.all_changes(before.teams, (team, _, now) => {
    now is none or now?.owner == some(team)
  })

  experiments_filed = after.experiments.all_changes(before.experiments, ((team, _), _, now) => {
    now is none or now?.owner == some(team)
  })

  kept_filed = tx.keeps_rule("a row is kept under its own team", teams_filed and experiments_filed)
  proved require kept_filed

  // Rule 10.
  never_deleted = after.teams.all_changes(before.teams, (_, _, now) => now is not none)
    and after.experiments.all_changes(before.experiments, (_, _, now) => now is not none)

  kept_never_deleted = tx.keeps_rule("teams and experiments are never deleted", never_deleted)
  proved require kept_never_deleted

  // Rule 10. An honest request can break this one, so it isn't proved, and it has a message that's
  // sent with a 409.
  within_quota = after.experiments.all_changes(before.experiments, ((team, _), _, _) => {
    after.experiments.count_under(team) <= max_experiments_per_team
  })

  tx.guard_rule(
    "a team's experiments are within its quota",
    within_quota,
    message: "The team has too many experiments.",
  )

  // Rule 11. A name that was saved before there was this rule may stay as it is.
  teams_legible = after.teams.all_changes(before.teams, (_, was, now) => {
    now is none or team_name(now) == team_name(was) or is_legible_name(team_name(now))
  })

  experiments_legible = after.experiments.all_changes(before.experiments, (_, was, now) => {
    now is none
      or experiment_name(now) == experiment_name(was)
      or is_legible_name(experiment_name(now))
  })

  kept_legible = tx.keeps_rule("a new name is legible", teams_legible and experiments_legible)
  proved require kept_legible
}

fn team_name(stored: Private<Team>?) -> Str? { open(try stored).name }

fn experiment_name(stored: Private<Experiment>?) -> Str? { open(try stored).name }

fn is_legible_name(name: Str?) -> Bool { name is some(text) and is_legible(text) }

// ## Rewards

fn check_rewards(before: State, after: State, edit tx: Tx) {
  // Rule 6, for both of these.
  percent_fixed = after.teams.all_changes(before.teams, (_, was, now) => {
    was is none or keeps_team_percent(was, now)
  })

  kept_percent_fixed = tx.keeps_rule("a team's reward percentage is fixed", percent_fixed)
  proved require kept_percent_fixed

  own_percent = after.experiments.all_changes(before.experiments, ((team, _), was, now) => {
    now is none
      or keeps_experiment_percent(was, now)
      or (was is none and has_team_percent(now, after.teams.get(team)))
  })

  kept_own_percent = tx.keeps_rule("an experiment has its team's reward percentage", own_percent)
  proved require kept_own_percent
}

fn keeps_team_percent(was: Private<Team>?, now: Private<Team>?) -> Bool {
  (earlier, later) = (open(was else return false), open(now else return false))
  later.reward_percent == earlier.reward_percent
}

fn keeps_experiment_percent(was: Private<Experiment>?, now: Private<Experiment>?) -> Bool {
  (earlier, later) = (open(was else return false), open(now else return false))
  later.reward_percent == earlier.reward_percent
}

fn has_team_percent(stored: Private<Experiment>?, team: Private<Team>?) -> Bool {
  open(stored else return false).reward_percent == open(team else return false).reward_percent
}

// ## Stakes

fn check_stakes(before: State, after: State, edit tx: Tx) {
  // Rule 8. A plan that was bought before there was a ceiling may stay as it is.
  capped = after.experiments.all_changes(before.experiments, (_, was, now) => {
    now is none or is_within_ceiling(now) or keeps_plan(was, now)
  })

  kept_capped = tx.keeps_rule("a new stake is at most 10%", capped)
  proved require kept_capped

  // Rule 3.
  locked = after.experiments.all_changes(before.experiments, (_, was, now) => {
    result_count(was) == 0 or keeps_stake(was, now)
  })

  kept_locked = tx.keeps_rule("a stake is locked once it has results", locked)
  proved require kept_locked
}

fn is_within_ceiling(stored: Private<Experiment>?) -> Bool {
  stored is some(row) and open(row).stake <= max_stake
}

fn keeps_plan(was: Private<Experiment>?, now: Private<Experiment>?) -> Bool {
  (earlier, later) = (open(was else return false), open(now else return false))
  later.plan == earlier.plan
}

// Whether it's bought on the same terms, and hasn't been canceled or revived.
fn keeps_stake(was: Private<Experiment>?, now: Private<Experiment>?) -> Bool {
  keeps_plan(was, now)
    and is_canceled(now) == is_canceled(was)
    and keeps_experiment_percent(was, now)
}

// ## Results

fn check_results(before: State, after: State, edit tx: Tx) {
  // Rule 3. Rule 4 is about one row, so it's a claim on the type `Experiment`.
  results_final = after.experiments.all_changes(before.experiments, (_, was, now) => {
    result_count(was) == 0 or keeps_earlier_results(was, now)
  })

  kept_results_final = tx.keeps_rule("a result is never changed or removed", results_final)
  proved require kept_results_final
}

fn result_count(stored: Private<Experiment>?) -> Int {
  if stored is some(row) { open(row).outcomes.size } else { 0 }
}

// More results may follow them.
fn keeps_earlier_results(was: Private<Experiment>?, now: Private<Experiment>?) -> Bool {
  (earlier, later) = (open(was else return false), open(now else return false))
  later.outcomes.first_items(earlier.outcomes.size) == earlier.outcomes
}

fn keeps_exact_results(was: Private<Experiment>?, now: Private<Experiment>?) -> Bool {
  (earlier, later) = (open(was else return false), open(now else return false))
  later.outcomes == earlier.outcomes
}

// ## Endings

fn check_endings(before: State, after: State, edit tx: Tx) {
  // Rule 9. A canceled experiment's type says that it has no results.
  cancel_final = after.experiments.all_changes(before.experiments, (_, was, now) => {
    not is_canceled(was) or is_canceled(now)
  })

  kept_cancel_final = tx.keeps_rule("a canceled experiment stays canceled", cancel_final)
  proved require kept_cancel_final

  // Rule 9. This covers the change that stops it too.
  stop_final = after.experiments.all_changes(before.experiments, (_, was, now) => {
    not (is_stopped(was) or is_stopped(now))
      or (is_stopped(now) and keeps_exact_results(was, now) and keeps_cost(was, now))
  })

  kept_stop_final = tx.keeps_rule("a stopped experiment stays as it was", stop_final)
  proved require kept_stop_final

  // Rules 6 and 9. A voided experiment's type says that it has a win and no reward.
  void_final = after.experiments.all_changes(before.experiments, (_, was, now) => {
    not (is_voided(was) or is_voided(now)) or (is_voided(now) and keeps_exact_results(was, now))
  })

  kept_void_final = tx.keeps_rule("a voided experiment stays voided", void_final)
  proved require kept_void_final
}

fn is_canceled(stored: Private<Experiment>?) -> Bool {
  stored is some(row) and open(row).is_canceled
}

fn is_stopped(stored: Private<Experiment>?) -> Bool { stored is some(row) and open(row).is_stopped }

fn is_voided(stored: Private<Experiment>?) -> Bool { stored is some(row) and open(row).is_voided }

fn keeps_cost(was: Private<Experiment>?, now: Private<Experiment>?) -> Bool {
  (earlier, later) = (open(was else return false), open(now else return false))
  later.cost() == earlier.cost()
}
