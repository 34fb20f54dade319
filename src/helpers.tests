import random
import ./evidence { Arm, Counts }

pub fn pick<T: Copy + Owned>(edit rng: random.Rng, choices: [T]) -> T {
  choices[rng.below(choices.size)]
}

// Each arm is given as its visitors and its purchases.
pub fn counts(control: (Int, Int), variant: (Int, Int)) -> Counts {
  Counts {
    control: Arm { visitors: control.0, purchases: control.1 },
    variant: Arm { visitors: variant.0, purchases: variant.1 },
  }
}

// The chance that just `buyers` of the visitors buy. `rate` is in millionths, and is neither 0 nor
// a million.
pub fn chance_of_buyers(buyers: Int, visitors: Int, rate: Int) -> F64 {
  (k, n, p) = (F64(buyers), F64(visitors), F64(rate) / 1e6)
  ways = (n + 1.0).ln_gamma() - (k + 1.0).ln_gamma() - (n - k + 1.0).ln_gamma()
  (ways + k * p.ln() + (n - k) * (1.0 - p).ln()).exp()
}

// The chance of each number of buyers among `visitors`, leaving out those that are too rare to
// matter. `rate` is in millionths.
pub fn likely_buyers(visitors: Int, rate: Int) -> List<(Int, F64)> {
  if rate == 0 { return [(0, 1.0)] }
  if rate == 1_000_000 { return [(visitors, 1.0)] }

  var likely = List<(Int, F64)>()
  for buyers in 0..=visitors {
    chance = chance_of_buyers(buyers, visitors, rate)
    if chance > 1e-8 { likely.push((buyers, chance)) }
  }

  likely
}
