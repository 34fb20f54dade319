// How likely one look is to pass its stake, leaving the other looks aside. No verdict depends on
// it.
import ./evidence { Chance, million, odds_of_one_more, Purchases, Visitors }
import ./normal
import ./plans { Stake }

// An arm as it will be at a look. `newcomers` of its visitors are still to come, and each of those
// buys at `rate`. The others have made `purchases`.
pub data Growth { visitors: Visitors, purchases: Purchases, newcomers: Int, rate: Chance }
  where 0 <= newcomers <= visitors - purchases

pub data Prospect { control: Growth, variant: Growth }

// Whole purchases make a normal approximation wrong by up to 0.2 over the standard deviation of the
// new ones. So outcomes are counted one by one up to this variance, where that's down to 0.002.
const largest_counted_variance = 10_000.0

// The variance of the new purchases in both arms together.
pub fn Prospect.variance(self) -> F64 { @control.variance() + @variant.variance() }

pub fn Prospect.chance_to_pass(self, stake: Stake) -> F64 {
  threshold = F64(stake) / F64(million)
  if @variance() <= largest_counted_variance {
    @counted_chance(threshold)
  } else {
    @approximate_chance(threshold)
  }
}

// The variant needs more purchases the more that the control has. So this walks along the edge
// between the outcomes that pass and those that don't, and adds up those on one side of it.
fn Prospect.counted_chance(self, threshold: F64) -> F64 {
  (control, variant) = (@control.likely_purchases(), @variant.likely_purchases())
  var table = Table(@control.visitors, control.fewest, @variant.visitors, variant.fewest)
  var chance = 0.0, variant_has_enough = 1.0
  loop {
    if table.passes(threshold) {
      at = table.control_purchases - control.fewest
      chance += control.chances[at] * variant_has_enough
      if at == control.chances.size - 1 { return chance }
      table.add_control_purchase()
    } else {
      at = table.variant_purchases - variant.fewest
      variant_has_enough -= variant.chances[at]
      if at == variant.chances.size - 1 { return chance }
      table.add_variant_purchase()
    }
  }
}

// Takes the margin to be normal, and to move in a straight line with each arm's purchases.
fn Prospect.approximate_chance(self, threshold: F64) -> F64 {
  z = normal.cutoff(threshold)
  (control, variant) = (@control.expected_purchases(), @variant.expected_purchases())
  expected = @margin(control, variant, z)
  by_control = @margin(control + @control.variance().sqrt(), variant, z) - expected
  by_variant = @margin(control, variant + @variant.variance().sqrt(), z) - expected
  normal.chance_above(-expected / by_control.hypot(by_variant))
}

// How many more purchases the variant has than it needs. It has to be above its share of them all,
// and by `z` standard deviations after the corrections for continuity and for skew.
fn Prospect.margin(self, control_purchases: F64, variant_purchases: F64, z: F64) -> F64 {
  (visitors, purchases) =
    (F64(@control.visitors + @variant.visitors), control_purchases + variant_purchases)
  share = F64(@variant.visitors) / visitors
  spread_if_luck = (share * (1.0 - share) * purchases * (1.0 - purchases / visitors)).sqrt()
  skew = (1.0 - 2.0 * share) * (1.0 - 2.0 * purchases / visitors) * (z * z - 1.0) / 6.0
  variant_purchases - share * purchases - max(z * spread_if_luck + 0.5 + skew, 0.0)
}

fn Growth.expected_purchases(self) -> F64 {
  F64(@purchases) + F64(@newcomers * @rate) / F64(million)
}

fn Growth.variance(self) -> F64 {
  F64(@newcomers) * F64(@rate * (million - @rate)) / F64(million * million)
}

// The chance of each total of purchases, from `fewest` up.
data Likely { fewest: Int, chances: List<F64> }

// Leaves out the totals that have no more than a few billionths of the chance between them.
fn Growth.likely_purchases(self) -> Likely {
  middle = @newcomers * @rate / million
  if @variance() == 0.0 {
    return Likely { fewest: @purchases + middle, chances: [1.0] }
  }

  reach = 6 * (@variance().sqrt().ceil().to_int() else panic("the variance is small")) + 6
  (fewest, most) = (max(middle - reach, 0), min(middle + reach, @newcomers))
  var weights: List<F64> = [1.0], weight = 1.0
  for buyers in fewest..most {
    weight *= F64((@newcomers - buyers) * @rate) / F64((buyers + 1) * (million - @rate))
    weights.push(weight)
  }

  total = weights.sum()
  Likely { fewest: @purchases + fewest, chances: weights.map(part => part / total) }
}

// A table of counts whose p-value follows each added purchase in a few operations, where
// `Counts.p_value` takes up to a millisecond.
type Table {
  control_visitors: Int,
  control_purchases: Int,
  variant_visitors: Int,
  variant_purchases: Int,
  p_value: F64,
  chance: F64,  // The part of the p-value that's from this very split of the purchases.
}

fn Table.new(
  control_visitors: Int,
  control_purchases: Int,
  variant_visitors: Int,
  variant_purchases: Int,
) -> Table {
  better = odds_of_more(variant_visitors, variant_purchases, control_visitors, control_purchases)
  worse = odds_of_more(control_visitors, control_purchases, variant_visitors, variant_purchases)
  Table {
    control_visitors,
    control_purchases,
    variant_visitors,
    variant_purchases,
    p_value: 1.0 / (1.0 + worse / (1.0 + better)),  // Either of them may be infinite.
    chance: 1.0 / (1.0 + better + worse),
  }
}

// Returns how many times as likely it is that an arm would get more of the purchases than that it
// would get just these. That's infinite if it's too large for a float.
fn odds_of_more(visitors: Int, purchases: Int, other_visitors: Int, other_purchases: Int) -> F64 {
  var total = 0.0, weight = 1.0, moved = 0
  while weight > total * 1e-17 {
    weight *= odds_of_one_more(visitors, purchases + moved, other_visitors, other_purchases - moved)
    total += weight
    moved += 1
  }

  total
}

// As in a report, the p-value is raised by a billionth of itself, so that a tie doesn't pass.
fn Table.passes(self, threshold: F64) -> Bool {
  @p_value * (1.0 + 1e-9) < threshold
    and @variant_purchases * @control_visitors > @control_purchases * @variant_visitors
}

fn Table.add_control_purchase(edit self) {
  part = @chance * F64(@control_visitors - @control_purchases)
    / F64((@control_purchases + 1) * @non_buyers())

  @control_purchases += 1
  @p_value += part * F64(@variant_purchases)
  @chance = part * F64(@control_purchases + @variant_purchases)
}

fn Table.add_variant_purchase(edit self) {
  part = @chance * F64(@variant_visitors - @variant_purchases)
    / F64((@variant_purchases + 1) * @non_buyers())

  @p_value -= @chance * F64(@control_visitors - @control_purchases) / F64(@non_buyers())
  @variant_purchases += 1
  @chance = part * F64(@control_purchases + @variant_purchases)
}

fn Table.non_buyers(self) -> Int {
  @control_visitors + @variant_visitors - @control_purchases - @variant_purchases
}
