import random
import ./evidence { Arm, Counts }

pub fn pick<T: Copy + Owned>(edit rng: random.Rng, choices: [T]) -> T {
  choices[rng.below(choices.size)]
}

// Each arm is given as its visitors and its purchases.
pub fn counts(control: (Int, Int), variant: (Int, Int)) -> Counts {
  Counts {
    control: Arm { visitors: control.0, purchases: control.1 },
    variant: Arm { visitors: variant.0, purchases: variant.1 },
  }
}

// The chance of each number of buyers among `visitors`, leaving out those that are too rare to
// matter. `rate` is in millionths.
pub fn likely_buyers(visitors: Int, rate: Int) -> List<(Int, F64)> {
  if rate == 0 { return [(0, 1.0)] }
  if rate == 1_000_000 { return [(visitors, 1.0)] }

  (n, p) = (F64(visitors), F64(rate) / 1e6)
  var likely = List<(Int, F64)>()
  for buyers in 0..=visitors {
    k = F64(buyers)
    ways = (n + 1.0).ln_gamma() - (k + 1.0).ln_gamma() - (n - k + 1.0).ln_gamma()
    chance = (ways + k * p.ln() + (n - k) * (1.0 - p).ln()).exp()
    if chance > 1e-8 { likely.push((buyers, chance)) }
  }

  likely
}
