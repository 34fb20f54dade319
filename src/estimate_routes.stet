// What another test could detect. Asking is free.
import json { Json }
import server/http { Request, SignedIn }
import server/verbs { Verbs }
import ./access
import ./budget { Budget }
import ./evidence { Chance, Counts, million, Visitors }
import ./experiment { max_stake }
import ./power
import ./queries
import ./state { database, State }

pub fn add_routes(edit router: http.Router<Text>) {
  router.read("GET /teams/:team/estimate", handle_estimate)
}

pub data Estimate {
  visitors: Int,
  baseline: Int,
  stake: Int,
  is_affordable: Bool,
  detectable_lift: Int?,
}

pub Estimate is Json { writes_null = true }

// The most that a manager could stake now.
pub fn largest_stake(funds: Budget) -> Chance { min(funds.available(), max_stake) }

pub fn is_affordable(funds: Budget, stake: Chance) -> Bool { 1 <= stake <= funds.available() }

fn estimate_of(funds: Budget, visitors: Visitors, baseline: Chance, stake: Chance) -> Estimate {
  require stake <= max_stake

  claim result.visitors == visitors and result.baseline == baseline and result.stake == stake
  claim result.detectable_lift == power.detectable_lift(visitors, baseline, stake)

  // It's affordable just when a manager could stake it now.
  claim result.is_affordable == (stake >= 1 and funds.after_charge(stake) is not none)

  Estimate {
    visitors,
    baseline,
    stake,
    is_affordable: is_affordable(funds, stake),
    detectable_lift: power.detectable_lift(visitors, baseline, stake),
  }
}

// Another test with the traffic and the control's rate that were seen, and as much of the same
// stake as the team can afford and the ceiling allows.
pub fn next_test(funds: Budget, seen: Counts, stake: Chance) -> Estimate {
  claim result.visitors == min(seen.control.visitors, seen.variant.visitors)
  claim result.baseline == seen.control.purchases * 1_000_000 / seen.control.visitors
  claim result.stake == min(min(stake, 100_000), funds.granted - funds.spent)

  baseline = seen.control.purchases * million / seen.control.visitors
  estimate_of(funds, seen.smaller_arm(), baseline, min(stake, largest_stake(funds)))
}

pub type NewStake = Int where 1 <= it <= max_stake

pub data EstimateQuery is http.Query { visitors: Visitors, baseline: Chance, stake: NewStake? }

fn handle_estimate(
  caller: SignedIn<Text>,
  request: Request,
  team: Str,
  query: EstimateQuery,
) -> Estimate {
  queries.refuse_unknown(request, query)
  database.read(request, state => estimate(state, caller, team, query))
}

pub fn estimate(state: State, caller: SignedIn<Text>, team: Str, query: EstimateQuery) -> Estimate {
  funds = access.team(state, access.viewer_for(state, caller, team)).budget
  stake = query.stake else largest_stake(funds)
  estimate_of(funds, query.visitors, query.baseline, stake)
}
