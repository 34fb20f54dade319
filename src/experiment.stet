// An experiment, and what's staked on it.
import json { Json }
import server/store
import ./evidence { million, Visitors }

pub type Name = Text where 1 <= it.char_count() <= 200, "must have 1 to 200 characters"

pub type Stake = Int where 1 <= it <= million

// A look may be taken once each arm has had `visitors`. Its stake is its threshold.
pub data PlannedLook is Json { visitors: Visitors, stake: Stake }

pub type Plan = List<PlannedLook>
  where 1 <= it.size <= 100, "must have 1 to 100 looks",
    it.sum(look => look.stake) <= million, "can't stake more than 1000000 in all",
    every i in 1..it.size { it[i - 1].visitors < it[i].visitors },
    "must each have more visitors than the last"

pub type Experiment { pub readonly name: Name, pub readonly plan: Plan }
pub Experiment is store.Row, Equal

pub fn Experiment.new(take name: Name, take plan: Plan) -> Experiment { Experiment { name, plan } }

pub fn Experiment.stake(self) -> Int { @plan.sum(look => look.stake) }

// What the experiment takes from its team's budget.
pub fn Experiment.cost(self) -> Int { @stake() }
