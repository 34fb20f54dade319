// The looks that an experiment plans, and what's staked on each.
import json { Json }
import ./evidence { million, Visitors }

// The most that can be newly staked on one experiment. A false alarm is rewarded like any win, so
// larger stakes would buy more false alarms than were granted.
pub const max_stake = 100_000

pub type NewStake = Int where 1 <= it <= max_stake

// A `where`'s message can't name a constant, so those below write this and `max_stake` out.
const max_looks = 100

pub type LookCount = Int where 1 <= it <= max_looks

// A saved `Stake` or `Plan` may be over `max_stake`, if it was bought before there was a ceiling.
pub type Stake = Int where 1 <= it <= million

// A look may be taken once each arm has had `visitors`. Its stake is its threshold.
pub data PlannedLook is Json { visitors: Visitors, stake: Stake }

pub type Plan = List<PlannedLook>
  where 1 <= it.size <= max_looks, "must have 1 to 100 looks",
    it.sum(look => look.stake) <= million, "can't stake more than 1000000 in all",
    every i in 1..it.size { it[i - 1].visitors < it[i].visitors },
    "must each have more visitors than the last"

// Its stake has no limit of its own, so that however large it is, the refusal gives the ceiling.
pub data ProposedLook is Json { visitors: Visitors, stake: ProposedStake }

type ProposedStake = Int where it >= 1

// A plan as a manager sends it, for a new experiment or a changed one.
pub type Proposal = List<ProposedLook>
  where 1 <= it.size <= max_looks, "must have 1 to 100 looks",
    it.all(look => look.stake <= max_stake) and it.sum(look => look.stake) <= max_stake,
    "can't stake more than 100000 in all",
    every i in 1..it.size { it[i - 1].visitors < it[i].visitors },
    "must each have more visitors than the last"

pub fn plan_of(proposal: Proposal) -> Plan {
  claim never panics
  claim terminates
  claim result.size == proposal.size
  claim every i, look in result {
    look.visitors == proposal[i].visitors and look.stake == proposal[i].stake
  }

  claim result.sum(look => look.stake) == proposal.sum(look => look.stake)

  proposal.map(look => PlannedLook { visitors: look.visitors, stake: look.stake })
}
