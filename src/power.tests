import ./helpers { counts, likely_buyers }

// How often the service's own test would find the estimated lift, over every likely outcome.
fn true_power(visitors: Int, baseline: Int, stake: Int) -> F64 {
  lift = detectable_lift(visitors, baseline, stake) else panic("no lift is detectable")
  variant_buyers = likely_buyers(visitors, baseline + lift)
  var power = 0.0
  for (control, control_chance) in likely_buyers(visitors, baseline) {
    for (variant, variant_chance) in variant_buyers {
      seen = counts((visitors, control), (visitors, variant))
      if seen.p_value() < stake and seen.variant_leads() {
        power += control_chance * variant_chance
      }
    }
  }

  power
}

test "the estimated lift is really found about four times in five" {
  (visitors, baseline) = each((500, 100_000), (300, 500_000), (2_000, 50_000))
  expect 0.79 <= true_power(visitors, baseline, each(1, 1_000, 25_000, 200_000)) <= 0.83
}

test "with very few purchases, the estimate errs on the cautious side" {
  (visitors, baseline) = each((50, 0), (50, 10_000), (500, 0), (500, 10_000))
  expect true_power(visitors, baseline, each(1, 1_000, 25_000, 200_000)) >= 0.8
}

// The approximation is at its worst here, and at stakes just short of what some result needs.
test "however few the visitors, an estimated lift is found more often than not" {
  (visitors, baseline) = (each(1..=16), each(0, 10_000, 100_000, 500_000, 900_000))
  for purchases in 1..=visitors {
    needed = counts((visitors, 0), (visitors, purchases)).p_value()
    for stake in [needed, needed + 1, million] {
      if detectable_lift(visitors, baseline, stake) is not none {
        expect true_power(visitors, baseline, stake) > 0.55
      }
    }
  }
}

test "more visitors or a larger stake never need a larger lift" (
  visitors: (Visitors, Visitors),
  baseline: Chance,
  stakes: (Chance, Chance),
) {
  weaker = detectable_lift(min(visitors.0, visitors.1), baseline, min(stakes.0, stakes.1))
  stronger = detectable_lift(max(visitors.0, visitors.1), baseline, max(stakes.0, stakes.1))
  if weaker is some(lift) { expect stronger is some(smaller) and smaller <= lift }
}

expect detectable_lift(10_000, 50_000, 0) is none
expect detectable_lift(10_000, million, 25_000) is none
expect detectable_lift(3, 100_000, 1_000) is none
expect detectable_lift(1_000_000_000, 0, 25_000) == some(1)

// The best result, none of two against two of two, has a p-value of a sixth.
expect detectable_lift(2, 0, 160_000) is none
expect detectable_lift(2, 0, 166_667) is not none
expect detectable_lift(1_000, 0, 1) is not none
