// Estimates how small a lift a test could detect. It uses the normal approximation with a
// continuity correction, which is the usual one for Fisher's test. No verdict depends on it.
import ./evidence { Arm, Chance, Counts, million, Visitors }
import ./normal

// A normal variable is under this many standard deviations four times in five.
const z_of_power = 0.8416212335729143

// Returns the smallest rise in the purchase rate from `baseline` that one look would find four
// times in five, with `visitors` in each arm. Returns none if even a rise to 100% isn't enough.
pub fn detectable_lift(visitors: Visitors, baseline: Chance, stake: Chance) -> Chance? {
  claim if result is some(lift) { stake > 0 and 1 <= lift <= million - baseline }

  if not can_win(visitors, stake) { return none }

  var too_small = 0, enough = million - baseline
  if enough == 0 or not is_detectable(visitors, baseline, enough, stake) { return none }

  while enough - too_small > 1 {
    lift = (too_small + enough) / 2
    if is_detectable(visitors, baseline, lift, stake) { enough = lift } else { too_small = lift }
  }

  enough
}

// Whether even the best result would win, which the approximation can't tell for tiny arms.
fn can_win(visitors: Visitors, stake: Chance) -> Bool {
  arm = min(visitors, 12)  // From here on, that result's p-value is under a millionth.
  best = Counts {
    control: Arm { visitors: arm, purchases: 0 },
    variant: Arm { visitors: arm, purchases: arm },
  }

  best.p_value() < stake
}

fn is_detectable(visitors: Visitors, baseline: Chance, lift: Chance, stake: Chance) -> Bool {
  n = F64(visitors)
  (control, variant) = (fraction(baseline), fraction(baseline + lift))
  spread_if_real = ((variance(control) + variance(variant)) / n).sqrt()
  spread_if_luck = (2.0 * variance((control + variant) / 2.0) / n).sqrt()

  // Four tests in five would see at least this lift, after the continuity correction.
  seen = fraction(lift) - z_of_power * spread_if_real - 1.0 / n
  seen > 0.0 and normal.chance_above(seen / spread_if_luck) < fraction(stake)
}

fn fraction(chance: Chance) -> F64 { F64(chance) / F64(million) }

fn variance(rate: F64) -> F64 { rate * (1.0 - rate) }
