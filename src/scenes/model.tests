// One team, as SPEC.md and NOTES.md describe it, for against_model.tests to compare the server
// with. It uses none of the server's code, and works the budget out afresh each time.

// The variant's purchase rate. The control's is always 5%. Its p-values, at 1,000 visitors in an
// arm and at 2,000, were worked out separately.
pub table Showing | percent: Int | p_values: [Int; 2] {
  behind          | 3            | [991_967, 999_556]
  promising       | 7            | [36_616, 4_645]
  clear           | 9            | [293, 0]
}

pub data Trial {
  stakes: List<Int>,
  seen: List<Showing> = [],
  is_canceled: Bool = false,
  is_stopped: Bool = false,
  is_voided: Bool = false,
}

pub fn Trial.verdict(self, at: Int) -> Text {
  if @seen[at].p_values[at] < @stakes[at] { return "win" }
  if at == @stakes.size - 1 { "no_win" } else { "not_yet" }
}

pub fn Trial.status(self) -> Text {
  if @is_canceled { return "canceled" }
  if @is_stopped { return "stopped" }
  if @is_voided { return "voided" }
  if @seen.is_empty() { return "planned" }
  match @verdict(@seen.size - 1) {
    "win" => "won"
    "no_win" => "inconclusive"
    else => "running"
  }
}

pub data Ledger { granted: Int, reward_percent: Int, trials: List<Trial> = [] }

pub fn Ledger.reward(self, trial: Trial) -> Int {
  if trial.status() == "won" { trial.stakes.sum() * @reward_percent / 100 } else { 0 }
}

pub fn Ledger.budget(self) -> Int {
  staked = @trials.filter(trial => not trial.is_canceled).sum(trial => trial.stakes.sum())
  @granted - staked + @trials.sum(trial => @reward(trial))
}

// Each of the requests below returns the error code that it should get, or "" if it's accepted.
pub fn Ledger.grant(edit self, granted: Int) -> Text {
  if @budget() + granted - @granted < 0 { return "already_spent" }
  @granted = granted
  ""
}

pub fn Ledger.stake(edit self, stakes: [Int]) -> Text {
  if stakes.sum() > 100_000 { return "bad_request" }
  if stakes.sum() > @budget() { return "over_budget" }
  @trials.push(Trial { stakes })
  ""
}

pub fn Ledger.restake(edit self, which: Int, stakes: [Int]) -> Text {
  if stakes.sum() > 100_000 { return "bad_request" }
  if @trials[which].is_canceled { return "canceled" }
  if not @trials[which].seen.is_empty() { return "stake_locked" }
  if stakes.sum() > @budget() + @trials[which].stakes.sum() { return "over_budget" }
  @trials[which].stakes = stakes
  ""
}

pub fn Ledger.cancel(edit self, which: Int) -> Text {
  if not @trials[which].seen.is_empty() { return "stake_locked" }
  @trials[which].is_canceled = true
  ""
}

pub fn Ledger.stop(edit self, which: Int) -> Text {
  if @trials[which].status() is not ("running" | "stopped") { return "not_running" }
  @trials[which].is_stopped = true
  ""
}

pub fn Ledger.void(edit self, which: Int) -> Text {
  if @trials[which].status() is not ("won" | "voided") { return "not_won" }
  if @budget() - @reward(@trials[which]) < 0 { return "over_budget" }
  @trials[which].is_voided = true
  ""
}

pub fn Ledger.report(edit self, which: Int, look: Int, showing: Showing) -> Text {
  edit trial = @trials[which]
  if look > trial.stakes.size { return "not_found" }
  if look <= trial.seen.size {
    return if trial.seen[look - 1] == showing { "" } else { "already_reported" }
  }

  if trial.is_canceled { return "canceled" }
  if trial.is_stopped { return "stopped" }
  if trial.status() is "won" | "voided" { return "already_won" }
  if look > trial.seen.size + 1 { return "out_of_order" }
  if look == 2 and 2 * showing.percent < trial.seen[0].percent { return "counts_fell" }
  trial.seen.push(showing)
  ""
}
