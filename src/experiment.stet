// An experiment, and what's staked on it.
import error
import json { Json }
import server/store
import ./evidence { million, Visitors }

pub type Name = Text where 1 <= it.char_count() <= 200, "must have 1 to 200 characters"

pub type Stake = Int where 1 <= it <= million

// A look may be taken once each arm has had `visitors`. Its stake is its threshold.
pub data PlannedLook is Json { visitors: Visitors, stake: Stake }

pub type Plan = List<PlannedLook>
  where 1 <= it.size <= 100, "must have 1 to 100 looks",
    it.sum(look => look.stake) <= million, "can't stake more than 1000000 in all",
    every i in 1..it.size { it[i - 1].visitors < it[i].visitors },
    "must each have more visitors than the last"

pub type Status = planned | canceled

// Why an experiment can't be changed as asked. A case's name is the error code that a client gets.
pub table Refusal | reason: error.Sentence {
  canceled        | "The experiment was canceled."
}

pub type Experiment {
  pub readonly name: Name,
  pub readonly plan: Plan,
  pub readonly is_canceled: Bool = false,
}

pub Experiment is store.Row, Equal

pub fn Experiment.new(take name: Name, take plan: Plan) -> Experiment { Experiment { name, plan } }

pub fn Experiment.stake(self) -> Int { @plan.sum(look => look.stake) }

// What the experiment takes from its team's budget.
pub fn Experiment.cost(self) -> Int {
  if @is_canceled { 0 } else { @stake() }
}

pub fn Experiment.status(self) -> Status {
  if @is_canceled { :canceled } else { :planned }
}

pub fn Experiment.restake(edit self, take plan: Plan) {
  if @is_canceled { fail Refusal.canceled }
  @plan = plan
}

pub fn Experiment.cancel(edit self) { @is_canceled = true }

pub fn Refusal.to_error(self) -> error.Error { error.conflict(@reason, code: "{self}") }
