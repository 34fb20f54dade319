// What another test could detect, and whether the team could afford it.
import json { Json }
import ./budget { Budget }
import ./evidence { Chance, Counts, million, Visitors }
import ./plans { max_stake }
import ./power

pub data Estimate {
  visitors: Int,
  baseline: Int,
  stake: Int,
  is_affordable: Bool,
  detectable_lift: Int?,
}

pub Estimate is Json { writes_null = true }

pub fn of(funds: Budget, visitors: Visitors, baseline: Chance, stake: Chance) -> Estimate {
  require stake <= max_stake

  claim result.visitors == visitors and result.baseline == baseline and result.stake == stake
  claim result.detectable_lift == power.detectable_lift(visitors, baseline, stake)

  // It's affordable just when a manager could stake it now.
  claim result.is_affordable == (stake >= 1 and funds.after_charge(stake) is not none)

  Estimate {
    visitors,
    baseline,
    stake,
    is_affordable: funds.is_affordable(stake),
    detectable_lift: power.detectable_lift(visitors, baseline, stake),
  }
}

// Another test with the traffic and the control's rate that were seen, and as much of the same
// stake as the team can afford and the ceiling allows.
pub fn next_test(funds: Budget, seen: Counts, stake: Chance) -> Estimate {
  claim result.visitors == min(seen.control.visitors, seen.variant.visitors)
  claim result.baseline == seen.control.purchases * 1_000_000 / seen.control.visitors
  claim result.stake == min(min(stake, 100_000), funds.granted - funds.spent)

  baseline = seen.control.purchases * million / seen.control.visitors
  of(funds, seen.smaller_arm(), baseline, min(stake, funds.largest_stake()))
}
