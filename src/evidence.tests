import big { Nat }
import ./helpers { counts }

fn nat(n: Int) -> Nat { Nat.from_u64(u64(n)) }

fn divide(a: Nat, b: Nat) -> Nat { (a.div_rem(b) else panic("divided by 0")).quotient }

// Row n of Pascal's triangle.
fn binomials(n: Int) -> List<Nat> {
  var row: List<Nat> = [nat(1)]
  for k in 0..n { row.push(divide(row[k].mul(nat(n - k)), nat(k + 1))) }
  row
}

// Fisher's test as a textbook gives it, in integers that are never rounded until the end.
fn exact_p_value(seen: Counts) -> Int {
  (control, variant) = (binomials(seen.control.visitors), binomials(seen.variant.visitors))
  purchases = seen.control.purchases + seen.variant.purchases
  var ways = nat(0)
  for share in seen.variant.purchases..=min(purchases, seen.variant.visitors) {
    ways = ways.add(variant[share].mul(control[purchases - share]))
  }

  all_ways = binomials(seen.control.visitors + seen.variant.visitors)[purchases]
  Int(divide(ways.mul(nat(1_000_000)), all_ways).to_u64() else panic("it's at most a million"))
}

test "every table with up to 12 visitors in an arm has the exact p-value" {
  for control in 1..=12 {
    for variant in 1..=12 {
      for control_purchases in 0..=control {
        for variant_purchases in 0..=variant {
          seen = counts((control, control_purchases), (variant, variant_purchases))
          expect seen.p_value() == exact_p_value(seen)
        }
      }
    }
  }
}

// The margin for rounding carries a p-value such as 1 - 1e-20 over to the next millionth.
test "a larger table's p-value is never below the exact one" (
  control_purchases: u8,
  control_others: u8,
  variant_purchases: u8,
  variant_others: u8,
) {
  seen = counts(
    (1 + Int(control_purchases) + control_others, Int(control_purchases)),
    (1 + Int(variant_purchases) + variant_others, Int(variant_purchases)),
  )

  expect 0 <= seen.p_value() - exact_p_value(seen) <= 1
}

// These were worked out separately, to 40 digits, from the log-gamma function.
expect counts((10_000, 500), (10_000, 560)).p_value() == 31_265
expect counts((10_000, 500), (10_000, 500)).p_value() == 512_940
expect counts((90_000, 4_500), (10_000, 570)).p_value() == 1_541
expect counts((1_000_000, 30_000), (1_000_000, 31_000)).p_value() == 19

const billion = 1_000_000_000

expect counts((billion, 500_000_000), (billion, 500_050_000)).p_value() == 12_675
expect counts((billion, 500_000_000), (billion, 500_000_000)).p_value() == 500_017
expect counts((billion, 10), (billion, 25)).p_value() == 8_336
expect counts((billion, billion - 25), (billion, billion - 10)).p_value() == 8_336
expect counts((billion, 1_000_000), (10, 1)).p_value() == 9_955
expect counts((billion, 0), (billion, billion)).p_value() == 0
expect counts((billion, billion), (billion, 0)).p_value() == 1_000_000

test "a variant that doesn't lead has a p-value of at least a half" (seen: Counts) {
  expect seen.variant_leads() or seen.p_value() >= 500_000
}
