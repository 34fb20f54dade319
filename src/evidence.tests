import big { Nat }
import random
import ./helpers { counts }

fn nat(n: Int) -> Nat { Nat.from_u64(u64(n)) }

fn divide(a: Nat, b: Nat) -> Nat { (a.div_rem(b) else panic("divided by 0")).quotient }

// Row n of Pascal's triangle.
fn binomials(n: Int) -> List<Nat> {
  var row: List<Nat> = [nat(1)]
  for k in 0..n { row.push(divide(row[k].mul(nat(n - k)), nat(k + 1))) }
  row
}

const billion = 1_000_000_000

data Fraction { part: Nat, whole: Nat }

// Rounds down.
fn Fraction.millionths(self) -> Int {
  Int(divide(@part.mul(nat(1_000_000)), @whole).to_u64() else panic("it's about a million at most"))
}

// NOTES.md lets a p-value be raised by less than a billionth of itself before it's rounded down.
fn Fraction.may_be_shown_as(self, p_value: Int) -> Bool {
  raised = Fraction { part: @part.mul(nat(billion + 1)), whole: @whole.mul(nat(billion)) }
  @millionths() <= p_value <= raised.millionths()
}

// Whether they agree to 20 places.
fn Fraction.is_near(self, other: Fraction) -> Bool {
  (ours, theirs) = (@part.mul(other.whole), other.part.mul(@whole))
  gap = ours.checked_sub(theirs) else theirs.checked_sub(ours) else panic("one is the larger")
  gap.mul(nat(10).pow(20)).compare(@whole.mul(other.whole)) < 0
}

// Fisher's test as a textbook gives it, in integers that are never rounded.
fn exact_p_value(seen: Counts) -> Fraction {
  (control, variant) = (binomials(seen.control.visitors), binomials(seen.variant.visitors))
  purchases = seen.control.purchases + seen.variant.purchases
  var ways = nat(0)
  for share in seen.variant.purchases..=min(purchases, seen.variant.visitors) {
    ways = ways.add(variant[share].mul(control[purchases - share]))
  }

  all_ways = binomials(seen.control.visitors + seen.variant.visitors)[purchases]
  Fraction { part: ways, whole: all_ways }
}

test "every table with up to 12 visitors in an arm has the exact p-value" {
  for control in 1..=12 {
    for variant in 1..=12 {
      for control_purchases in 0..=control {
        for variant_purchases in 0..=variant {
          seen = counts((control, control_purchases), (variant, variant_purchases))
          expect seen.p_value() == exact_p_value(seen).millionths()
        }
      }
    }
  }
}

// The margin for rounding carries a p-value such as 1 - 1e-20 over to the next millionth.
test "a larger table's p-value is the exact one, but for the margin" (
  control_purchases: u8,
  control_others: u8,
  variant_purchases: u8,
  variant_others: u8,
) {
  seen = counts(
    (1 + Int(control_purchases) + control_others, Int(control_purchases)),
    (1 + Int(variant_purchases) + variant_others, Int(variant_purchases)),
  )

  exact = exact_p_value(seen)
  expect exact.may_be_shown_as(seen.p_value())
  expect close_p_value(seen).is_near(exact)
}

// For tables of any size. It weighs the other splits of the purchases against the one that was
// seen, in integers of 40 digits or more, so it's out by far less than the margin.
fn close_p_value(seen: Counts) -> Fraction {
  unit = nat(10).pow(40)
  (control, variant) = (seen.control, seen.variant)
  part = unit.add(weight_of_moves(unit, from: control, to: variant))
  Fraction { part, whole: part.add(weight_of_moves(unit, from: variant, to: control)) }
}

// Adds up the splits in which one or more purchases have moved to the other arm. It stops once they
// weigh nothing, or so much that the p-value is 0 or 1 to 20 places.
fn weight_of_moves(unit: Nat, from: Arm, to: Arm) -> Nat {
  var total = nat(0), weight = copy unit
  for moved in 1..=min(from.purchases, to.visitors - to.purchases) {
    ways_there = (from.purchases - moved + 1) * (to.visitors - to.purchases - moved + 1)
    ways_back = (to.purchases + moved) * (from.visitors - from.purchases + moved)
    weight = divide(weight.mul(nat(ways_there)), nat(ways_back))
    total = total.add(weight)
    if weight.is_zero() or weight.bit_length() > unit.bit_length() + 100 { break }
  }

  total
}

// Each count of digits is about as likely as any other.
fn up_to(edit rng: random.Rng, limit: Int) -> Int {
  F64(limit).pow(rng.float()).to_int_clamped(1, limit)
}

// A table whose variant is between three standard deviations behind and five ahead. Any other has a
// p-value of about 0 or 1, which says little about the arithmetic.
fn close_race(edit rng: random.Rng) -> Counts {
  (control, variant) = (up_to(edit rng, billion), up_to(edit rng, billion))
  rarer = 0.5 / F64(up_to(edit rng, min(control, variant)))
  rate = if rng.below(2) == 0 { rarer } else { 1.0 - rarer }
  spread = (rate * (1.0 - rate) * (1.0 / F64(control) + 1.0 / F64(variant))).sqrt()
  variant_rate = rate + spread * (8.0 * rng.float() - 3.0)
  counts(
    (control, (rate * F64(control)).to_int_clamped(0, control)),
    (variant, (variant_rate * F64(variant)).to_int_clamped(0, variant)),
  )
}

test "a close race of any size has the right p-value" {
  set_time_limit(120s)
  var rng = random.new(each(0..4)), telling = 0
  for _ in 0..500 {
    seen = close_race(edit rng)
    expect close_p_value(seen).may_be_shown_as(seen.p_value())
    if seen.smaller_arm() > 511 and 0 < seen.p_value() < 999_999 { telling += 1 }
  }

  expect telling >= 150
}

test "the largest arms have the right p-value" {
  set_time_limit(120s)
  purchases = each(1_000_000, billion / 2, billion - 1_000_000)
  lead = each(-2, 1, 4) * min(purchases, billion - purchases).isqrt()
  seen = counts((billion, purchases), (billion, purchases + lead))
  expect close_p_value(seen).may_be_shown_as(seen.p_value())
}

// This p-value is 981,950.99897 millionths, so raising it by 1.05 billionths of itself would show.
test "the margin is under a billionth where it's widest" {
  seen = counts((billion, billion / 2), (billion, 499_953_137))
  expect close_p_value(seen).millionths() == 981_950 and seen.p_value() == 981_950
}

test "any table has the right p-value" (seen: Counts) {
  expect close_p_value(seen).may_be_shown_as(seen.p_value())
}

// With equal arms, either is as likely to get most of an odd number of purchases. Without the
// margin, rounding would take about half of these below a stake of 500,000.
test "rounding never turns a tie with the stake into a win, however large the arms" {
  var rng = random.new(1)
  for _ in 0..300 {
    visitors = up_to(edit rng, billion)
    purchases = rng.below(visitors)
    expect counts((visitors, purchases), (visitors, purchases + 1)).p_value() == 500_000
  }
}

// These were worked out separately, to 40 digits, from the log-gamma function.
expect counts((10_000, 500), (10_000, 560)).p_value() == 31_265
expect counts((10_000, 500), (10_000, 500)).p_value() == 512_940
expect counts((90_000, 4_500), (10_000, 570)).p_value() == 1_541
expect counts((1_000_000, 30_000), (1_000_000, 31_000)).p_value() == 19

expect counts((billion, 500_000_000), (billion, 500_050_000)).p_value() == 12_675
expect counts((billion, 500_000_000), (billion, 500_000_000)).p_value() == 500_017
expect counts((billion, 10), (billion, 25)).p_value() == 8_336
expect counts((billion, billion - 25), (billion, billion - 10)).p_value() == 8_336
expect counts((billion, 1_000_000), (10, 1)).p_value() == 9_955
expect counts((billion, 0), (billion, billion)).p_value() == 0
expect counts((billion, billion), (billion, 0)).p_value() == 1_000_000

test "a variant that doesn't lead has a p-value of at least a half" (seen: Counts) {
  expect seen.variant_leads() or seen.p_value() >= 500_000
}
