// An experiment, what's staked on it, and the verdict of each look at its results.
import error
import server/store
import ./evidence { Chance, Counts }
import ./names { Name }
import ./plans { Plan, Stake }

// The share of its stake that a discovery earns back.
pub type RewardPercent = Int where 1 <= it <= 99

// What a look found. The verdict is kept, so it stands even if a later release tests differently.
pub data Outcome { counts: Counts, p_value: Chance, is_win: Bool }

pub fn judge(counts: Counts, stake: Stake) -> Outcome {
  p_value = counts.p_value()

  // A stake of over a half could otherwise be passed by a variant that's behind.
  Outcome { counts, p_value, is_win: p_value < stake and counts.variant_leads() }
}

// `not_yet` is for a look that didn't win but has more after it.
pub type Verdict = win | not_yet | no_win

pub type Status = planned | running | won | inconclusive | canceled | stopped | voided

// Why an experiment can't be changed as asked. A case's name is the error code that a client gets.
pub table Refusal  | reason: error.Sentence {
  canceled         | "The experiment was canceled."
  stopped          | "The experiment was stopped, so it takes no more looks."
  not_running      | "Only an experiment that's running can be stopped."
  not_won          | "Only an experiment that was won can be voided."
  stake_locked     | "Results have arrived, so the stake can't be changed."
  already_won      | "The experiment was won at an earlier look."
  already_reported | "That look was reported with other counts."
  out_of_order     | "An earlier look hasn't been reported."
  too_early        | "An arm has fewer visitors than that look was planned for."
  counts_fell      | "Counts are totals since the start, so they can't be below the last look's."
}

pub type Experiment {
  pub readonly name: Name,
  pub readonly plan: Plan,
  pub readonly stake: Stake,
  pub readonly reward_percent: RewardPercent,
  pub readonly reward: Chance = 0,
  pub readonly outcomes: List<Outcome> = [],  // One for each look that's been taken, in order.
  pub readonly is_canceled: Bool = false,
  pub readonly is_stopped: Bool = false,
  pub readonly is_voided: Bool = false,
}
  claim @stake == @plan.sum(look => look.stake)
  claim @reward
    == if @outcomes.any(outcome => outcome.is_win) and not @is_voided {
      @stake * @reward_percent / 100
    } else {
      0
    }
  claim @reward < @stake
  claim @outcomes.size <= @plan.size
  claim if @is_canceled { @outcomes.is_empty() }
  claim if @is_stopped {
    0 < @outcomes.size < @plan.size and @outcomes.all(outcome => not outcome.is_win)
  }
  claim if @is_voided { @outcomes.any(outcome => outcome.is_win) }
  // A look is won just when its p-value is below its own stake and the variant leads.
  claim every i, outcome in @outcomes {
    outcome.is_win == (outcome.p_value < @plan[i].stake and outcome.counts.variant_leads())
  }
  // A win ends the experiment, so only one look can earn its reward.
  claim every i, outcome in @outcomes {
    if outcome.is_win { i == @outcomes.size - 1 }
  }
  // No method, even one that's added later, can make up a p-value.
  claim every method {
    every i in old @outcomes.size..@outcomes.size {
      @outcomes[i].p_value == @outcomes[i].counts.p_value()
    }
  }

pub Experiment is store.Row, Equal

pub fn Experiment.new(
  take name: Name,
  take plan: Plan,
  reward_percent: RewardPercent,
) -> Experiment {
  Experiment { name, stake: plan.sum(look => look.stake), plan, reward_percent }
}

// What the experiment takes from its team's budget. Looks that are never taken are paid for too,
// or a team could pay only for those that it expected to win.
pub fn Experiment.cost(self) -> Int {
  claim never panics
  claim 0 <= result <= @stake

  // Nobody sees results for nothing, and without a win they pay for every look that they planned.
  claim if not @outcomes.is_empty() { result >= 1 }
  claim if not @is_canceled and @outcomes.all(outcome => not outcome.is_win) {
    result == @plan.sum(look => look.stake)
  }

  // A voided win leaves its team no better off than a loss would have.
  claim if @is_voided { result == @plan.sum(look => look.stake) }

  if @is_canceled { 0 } else { @stake - @reward }
}

pub fn Experiment.status(self) -> Status {
  spec has_win = any outcome in @outcomes { outcome.is_win }
  claim match result {
    :canceled => @is_canceled
    :planned => not @is_canceled and @outcomes.is_empty()
    :won => has_win and not @is_voided
    :voided => has_win and @is_voided
    :running => not @is_stopped and not has_win and 0 < @outcomes.size < @plan.size
    :stopped => @is_stopped
    :inconclusive => not has_win and @outcomes.size == @plan.size
  }

  if @is_canceled { return :canceled }
  if @is_stopped { return :stopped }
  if @is_voided { return :voided }
  if @is_won() { return :won }
  if @outcomes.is_empty() { return :planned }
  if @outcomes.size < @plan.size { :running } else { :inconclusive }
}

// This stays true once the win is voided, since its look stays on record.
pub fn Experiment.is_won(self) -> Bool { @outcomes.any(outcome => outcome.is_win) }

pub fn Experiment.verdict(self, look: Size) -> Verdict {
  require look < @outcomes.size

  claim match result {
    :win => @outcomes[look].is_win
    :not_yet => not @outcomes[look].is_win and look < @plan.size - 1
    :no_win => not @outcomes[look].is_win and look == @plan.size - 1
  }

  if @outcomes[look].is_win { return :win }
  if look + 1 < @plan.size { :not_yet } else { :no_win }
}

pub fn Experiment.restake(edit self, take plan: Plan) {
  claim succeeds == (old @outcomes.is_empty() and not old @is_canceled)
  claim if succeeds { @plan == old plan and @cost() == @stake } else { identical(self, old self) }

  if @is_canceled { fail Refusal.canceled }
  if not @outcomes.is_empty() { fail Refusal.stake_locked }
  @stake = plan.sum(look => look.stake)
  @plan = plan
}

pub fn Experiment.cancel(edit self) {
  claim succeeds == old @outcomes.is_empty()
  claim if succeeds { @cost() == 0 } else { identical(self, old self) }

  if not @outcomes.is_empty() { fail Refusal.stake_locked }
  @is_canceled = true
}

// Gives up the looks that are left. They stay paid for.
pub fn Experiment.stop(edit self) {
  claim succeeds == ((old self).status() is :running | :stopped)
  claim if succeeds { @status() == :stopped } else { identical(self, old self) }
  claim @cost() == (old self).cost() and @plan == old @plan and @outcomes == old @outcomes

  if @status() is not (:running | :stopped) { fail Refusal.not_running }
  @is_stopped = true
}

// Gives up the reward of a win that came from bad data. Its looks stay on record.
pub fn Experiment.void(edit self) {
  claim succeeds == ((old self).status() is :won | :voided)
  claim if succeeds { @status() == :voided } else { identical(self, old self) }
  claim @cost() == (old self).cost() + old @reward
  claim @plan == old @plan and @outcomes == old @outcomes

  if not @is_won() { fail Refusal.not_won }
  @is_voided = true
  @reward = 0
}

// Tests the counts against the stake of the look at index `look`. The same counts may be reported
// again, which changes nothing.
pub fn Experiment.report(edit self, look: Size, counts: Counts) {
  require look < @plan.size

  claim if fails { identical(self, old self) }
  claim if succeeds { look < @outcomes.size and @outcomes[look].counts == counts }
  claim if look < old @outcomes.size {
    identical(self, old self) and succeeds == (@outcomes[look].counts == counts)
  } else {
    succeeds == (old self).is_due(look, counts)
      and if succeeds {
        @outcomes.size == look + 1 and @outcomes[look].p_value == counts.p_value()
      }
  }

  // No report voids a win, or earns a voided one's reward again.
  claim if old @is_voided { identical(self, old self) } else { not @is_voided }

  // A new look was paid for with the stake, so all that it can move is the reward.
  claim if succeeds and look >= old @outcomes.size { @cost() == (old self).cost() - @reward }

  if @outcomes.get(look) is some(known) {
    if known.counts != counts { fail Refusal.already_reported }
    return
  }

  if @refusal_of_new_look(look, counts) is some(refusal) { fail refusal }
  outcome = judge(counts, @plan[look].stake)
  @outcomes.push(outcome)
  if outcome.is_win { @reward = @stake * @reward_percent / 100 }
}

pub spec fn Experiment.is_due(self, look: Int, counts: Counts) -> Bool {
  look == @outcomes.size
    and look < @plan.size
    and not @is_canceled
    and not @is_stopped
    and @outcomes.all(outcome => not outcome.is_win)
    and counts.control.visitors >= @plan[look].visitors
    and counts.variant.visitors >= @plan[look].visitors
    and (look == 0 or not has_fallen(@outcomes[look - 1].counts, counts))
}

// This doesn't call `Counts.includes`, or a slip there would change the claim along with the code.
spec fn has_fallen(earlier: Counts, later: Counts) -> Bool {
  later.control.visitors < earlier.control.visitors
    or later.control.purchases < earlier.control.purchases
    or later.variant.visitors < earlier.variant.visitors
    or later.variant.purchases < earlier.variant.purchases
}

fn Experiment.refusal_of_new_look(self, look: Size, counts: Counts) -> Refusal? {
  require look < @plan.size

  if @is_canceled { return :canceled }
  if @is_stopped { return :stopped }
  if @is_won() { return :already_won }
  if look > @outcomes.size { return :out_of_order }
  if counts.smaller_arm() < @plan[look].visitors { return :too_early }
  if @outcomes.last() is some(last) and not counts.includes(last.counts) { return :counts_fell }
  none
}

pub fn Refusal.to_error(self) -> error.Error { error.conflict(@reason, code: "{self}") }

// Whatever is staked, nobody is told to ship a variant that sold no better than the control.
pub proof fn a_winner_sold_better(tested: Experiment) {
  claim every outcome in tested.outcomes {
    Counts { control, variant } = outcome.counts
    if outcome.is_win {
      variant.purchases * control.visitors > control.purchases * variant.visitors
    }
  }
}
