// How an experiment is likely to end, if its new visitors buy at given rates.
import json { Json }
import ./evidence { Arm, Chance, Counts, million, Visitors }
import ./experiment { judge, Outcome }
import ./plans { Plan, PlannedLook }
import ./prospect { Growth, Prospect }
import ./undecided { Undecided }

// The control's purchase rate, and the variant's rise above it.
pub data Rates { baseline: Chance, lift: Chance } where baseline + lift <= million

// The chance that the experiment is won at this look. Clients count looks from 1.
pub data LookChance { look: Int, chance: Int }

pub data Forecast is Json { looks: List<LookChance>, chance: Int, expected_visitors: Int }

// `outcomes` are those of the looks that have been reported, none of which won.
pub fn of(plan: Plan, outcomes: [Outcome], rates: Rates) -> Forecast {
  require outcomes.size < plan.size

  claim result.looks.size == plan.size - outcomes.size
  claim every i, shown in result.looks { shown.look == outcomes.size + i + 1 and shown.chance >= 0 }
  claim result.chance == result.looks.sum(shown => shown.chance) and result.chance <= 1_000_000

  // A look that needs no new visitors wins just when its report would, unless an earlier one has.
  claim every i, shown in result.looks {
    planned = plan[outcomes.size + i]
    if outcomes.last() is some(last) and last.counts.smaller_arm() >= planned.visitors {
      passes = last.counts.p_value() < planned.stake and last.counts.variant_leads()
      shown.chance == if passes { 1_000_000 - result.looks[..i].sum(it => it.chance) } else { 0 }
    }
  }

  seen = outcomes.last()?.counts
  reached = seen?.smaller_arm() else 0
  var undecided = Undecided(), looks = List<LookChance>(), visitor_millionths = 0
  for at in outcomes.size..plan.size {
    chance = take_look(edit undecided, plan[at], seen, rates)
    looks.push(LookChance { look: at + 1, chance })
    visitor_millionths += chance * max(reached, plan[at].visitors)
  }

  // Without a win, it ends at the last look.
  visitor_millionths += undecided.chance * max(reached, plan[plan.size - 1].visitors)
  Forecast {
    looks,
    chance: million - undecided.chance,
    expected_visitors: visitor_millionths / million,
  }
}

// Returns the chance that the experiment is won at this look.
fn take_look(edit undecided: Undecided, look: PlannedLook, seen: Counts?, rates: Rates) -> Chance {
  if undecided.chance == 0 { return 0 }
  if seen is some(counts) and counts.smaller_arm() >= look.visitors {
    return if judge(counts, look.stake).is_win { undecided.win_all() } else { 0 }
  }

  prospect = Prospect {
    control: grow(seen?.control, look.visitors, rates.baseline),
    variant: grow(seen?.variant, look.visitors, rates.baseline + rates.lift),
  }

  undecided.take_look(prospect.variance(), prospect.chance_to_pass(look.stake))
}

// An arm that already has the planned visitors stays as it is.
fn grow(seen: Arm?, planned: Visitors, rate: Chance) -> Growth {
  arm = seen else return Growth { visitors: planned, purchases: 0, newcomers: planned, rate }
  visitors = max(arm.visitors, planned)
  Growth { visitors, purchases: arm.purchases, newcomers: visitors - arm.visitors, rate }
}
