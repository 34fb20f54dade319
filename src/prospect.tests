import random
import ./helpers { counts, likely_buyers, pick }

// Puts every likely outcome to the service's own test.
fn real_chance(prospect: Prospect, stake: Int) -> F64 {
  Prospect { control, variant } = prospect
  variant_buyers = likely_buyers(variant.newcomers, variant.rate)
  var chance = 0.0
  for (control_more, control_chance) in likely_buyers(control.newcomers, control.rate) {
    for (variant_more, variant_chance) in variant_buyers {
      seen = counts(
        (control.visitors, control.purchases + control_more),
        (variant.visitors, variant.purchases + variant_more),
      )

      if seen.p_value() < stake and seen.variant_leads() {
        chance += control_chance * variant_chance
      }
    }
  }

  chance
}

fn is_exact(prospect: Prospect, stake: Int) -> Bool {
  (prospect.chance_to_pass(stake) - real_chance(prospect, stake)).abs() < 1e-6
}

fn fresh(visitors: Int, rate: Int) -> Growth {
  Growth { visitors, purchases: 0, newcomers: visitors, rate }
}

test "a small look has the real test's chance, at any rates and even on a tie" {
  rates = [0, 1, 300_000, 500_000, 999_999, million]
  for control in 1..=6 {
    for variant in 1..=6 {
      for control_rate in rates {
        for variant_rate in rates {
          prospect = Prospect {
            control: fresh(control, control_rate),
            variant: fresh(variant, variant_rate),
          }

          for stake in [1, 50_000, 50_001, 100_000, 500_000, million] {
            expect is_exact(prospect, stake)
          }
        }
      }
    }
  }
}

// Here the lead that's needed hardly depends on the total, so a normal approximation is at its
// worst.
test "a look has the real test's chance where half of the visitors buy" {
  prospect = Prospect { control: fresh(200, 500_000), variant: fresh(200, each(500_000, 600_000)) }
  expect is_exact(prospect, each(1, 25_000, 26_000, 100_000))
}

test "a look has the real test's chance after counts of any size, in unequal arms" {
  (reported, newcomers) = (each(1_000, 999_999_980), each(0, 20))
  purchases = each(0, 7, reported - 7, reported)
  large = Growth { visitors: reported + newcomers, purchases, newcomers, rate: 300_000 }
  small = fresh(each(1, 30), each(100_000, 900_000))
  for stake in [1, 50_000] {
    expect is_exact(Prospect { control: large, variant: small }, stake)
    expect is_exact(Prospect { control: small, variant: large }, stake)
  }
}

test "a close race among a billion visitors has the real test's chance" {
  control = Growth { visitors: 1_000_000_000, purchases: 499_000_000, newcomers: 6, rate: 500_000 }
  prospect = Prospect { control, variant: Growth { ..control, purchases: 499_036_781 } }
  expect 0.1 < prospect.chance_to_pass(50_000) < 0.9 and is_exact(prospect, 50_000)
}

test "where the approximation takes over, it's within 0.004 of counting" {
  var rng = random.new(1), telling = 0
  for _ in 0..2_000 {
    rate = pick(edit rng, [100, 50_000, 500_000, 990_000])
    newcomers = 10_000 * million * million / (rate * (million - rate))

    // The variant's rate is up to 6% of its buyers or non-buyers higher. Either arm may have had a
    // head start, and may need no new visitors.
    var arms = [fresh(newcomers, rate), fresh(newcomers, rate)]
    arms[1].rate += rng.below(min(rate, million - rate) * 6 / 100)
    seen = pick(edit rng, [0, newcomers / 2, newcomers, 4 * newcomers])
    edit ahead = arms[rng.below(2)]
    ahead = Growth {
      visitors: max(newcomers, seen),
      purchases: seen * ahead.rate / million,
      newcomers: max(newcomers - seen, 0),
      rate: ahead.rate,
    }

    prospect = Prospect { control: arms[0], variant: arms[1] }
    threshold = pick(edit rng, [1e-6, 0.001, 0.05, 0.5, 0.9, 1.0])
    counted = prospect.counted_chance(threshold)
    expect (prospect.approximate_chance(threshold) - counted).abs() < 0.004
    if 0.1 < counted < 0.9 { telling += 1 }
  }

  expect telling > 500
}
