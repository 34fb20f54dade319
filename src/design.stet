// Suggests a plan that has a wanted chance of finding a lift.
import ./evidence { Chance, max_visitors, Visitors }
import ./forecast { Forecast, Rates }
import ./plans { LookCount, max_stake, plan_of, Proposal, ProposedLook }

pub data Suggestion { looks: Proposal, forecast: Forecast }

// Returns none if there's too little stake for that many looks, or no room for enough visitors.
pub fn suggest(looks: LookCount, stake: Chance, rates: Rates, power: Chance) -> Suggestion? {
  require stake <= max_stake

  // This has its own figure for the most visitors, so that a slip in the limit would show.
  claim (result is none)
    == (stake < looks or trial(looks, stake, 1_000_000_000 / looks, rates).forecast.chance < power)
  claim if result is some(found) {
    found.looks.size == looks
      and (every i, look in found.looks { look.visitors == (i + 1) * found.looks[0].visitors })
      and found.looks.sum(look => look.stake) == stake
      and found.forecast == forecast.of(plan_of(found.looks), [], rates)
      and found.forecast.chance >= power
  }

  // With a step that's one visitor smaller, it would fall short.
  claim if result is some(found) {
    step = found.looks[0].visitors
    if step > 1 and trial(looks, stake, step - 1, rates) returns smaller {
      smaller.forecast.chance < power
    }
  }

  if stake < looks { return none }

  var too_small = 0, enough = max_visitors / looks
  var best = trial(looks, stake, enough, rates)
  if best.forecast.chance < power { return none }

  // A larger step can have a slightly smaller chance, but this still ends where it crosses `power`.
  while enough - too_small > 1 {
    invariant best == trial(looks, stake, enough, rates) and best.looks[0].visitors == enough
    invariant too_small == 0 or trial(looks, stake, too_small, rates).forecast.chance < power

    step = (too_small + enough) / 2
    tried = trial(looks, stake, step, rates)
    if tried.forecast.chance < power {
      too_small = step
    } else {
      enough = step
      best = tried
    }
  }

  best
}

fn trial(looks: LookCount, stake: Chance, step: Visitors, rates: Rates) -> Suggestion {
  proposed = proposal(looks, stake, step)
  Suggestion { forecast: forecast.of(plan_of(proposed), [], rates), looks: proposed }
}

// Each look stakes 1, and the rest is shared by the squares of their numbers. The last look takes
// what rounding leaves.
fn proposal(looks: LookCount, stake: Chance, step: Visitors) -> Proposal {
  require looks <= stake <= max_stake, step <= max_visitors / looks

  claim never panics
  claim result.size == looks and result.sum(look => look.stake) == stake
  claim every i, look in result { look.visitors == (i + 1) * step }

  all_squares = looks * (looks + 1) * (2 * looks + 1) / 6
  var planned = List<ProposedLook>(), left = stake
  for number in 1..looks {
    // What's been shared out is at most the earlier looks' part of the squares.
    invariant (stake - left - (number - 1)) * all_squares * 6
      <= (stake - looks) * (number - 1) * number * (2 * number - 1)

    share = 1 + (stake - looks) * number * number / all_squares
    planned.push(ProposedLook { visitors: number * step, stake: share })
    left -= share
  }

  prove (looks - 1) * looks * (2 * looks - 1) <= all_squares * 6
  prove (stake - left - (looks - 1)) * all_squares * 6 <= (stake - looks) * all_squares * 6
  planned.push(ProposedLook { visitors: looks * step, stake: left })
  planned
}
