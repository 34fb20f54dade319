// Weighs visitor and purchase counts by Fisher's exact test. The usual z-test would be simpler, but
// with few purchases or a small stake it raises more false alarms than were paid for.
import json { Json }

pub const million = 1_000_000

// A probability, in whole millionths.
pub type Chance = Int where 0 <= it <= million

// In one arm.
pub const max_visitors = 1_000_000_000

pub type Visitors = Int where 1 <= it <= max_visitors
pub type Purchases = Int where 0 <= it <= max_visitors

// `purchases` counts the visitors who bought, each of them once.
pub data Arm { visitors: Visitors, purchases: Purchases }
  where purchases <= visitors, "can't have more purchases than visitors"

pub data Counts { control: Arm, variant: Arm }
pub Counts is Json

pub fn Counts.variant_leads(self) -> Bool {
  // The variant has more than its share of all the purchases.
  claim result
    == (@variant.purchases * (@variant.visitors + @control.visitors)
      > (@variant.purchases + @control.purchases) * @variant.visitors)

  @variant.purchases * @control.visitors > @control.purchases * @variant.visitors
}

pub fn Counts.smaller_arm(self) -> Visitors { min(@control.visitors, @variant.visitors) }

// Whether these could be running totals that had reached `earlier` before.
pub fn Counts.includes(self, earlier: Counts) -> Bool {
  @control.includes(earlier.control) and @variant.includes(earlier.variant)
}

fn Arm.includes(self, earlier: Arm) -> Bool {
  @visitors >= earlier.visitors and @purchases >= earlier.purchases
}

// A split of the purchases that's this much less likely than the likeliest can't move a p-value by
// anything near a millionth, even together with all the splits beyond it.
const negligible = 1e-30

// Each term of the sums below can put their ratio out by ten roundings of 1.1e-16. A p-value is
// raised by this share for each, so that rounding never makes a win.
const margin_per_term = 2e-15

// Returns the chance that the variant would get at least this many of the purchases if it were no
// different from the control. It's rounded down, so it's below a stake just when the unrounded
// chance is.
pub fn Counts.p_value(self) -> Chance {
  (variant, control) = (Int(@variant.visitors), Int(@control.visitors))
  purchases = @control.purchases + @variant.purchases

  // Each number of purchases that the variant could have got is weighed against the likeliest, so
  // there are no factorials to overflow.
  likeliest = (variant + 1) * (purchases + 1) / (variant + control + 2)
  var terms = 1, total = 1.0, tail = if likeliest >= @variant.purchases { 1.0 } else { 0.0 }
  for step in [1, -1] {
    var share = likeliest, weight = 1.0
    while weight > negligible {
      weight *= if step == 1 {
        odds_of_one_more(variant, share, control, purchases - share)
      } else {
        odds_of_one_more(control, purchases - share, variant, share)
      }

      share += step
      terms += 1
      total += weight
      if share >= @variant.purchases { tail += weight }
    }
  }

  millionths = tail / total * (1.0 + margin_per_term * F64(terms)) * F64(million)
  millionths.to_int(0, million) else panic("the tail is a part of the total")
}

// Returns how many times as likely a split becomes if one purchase moves from the other arm to this
// one. That's 0 if there's none to move, or nobody left to make it.
pub fn odds_of_one_more(
  visitors: Int,
  purchases: Int,
  other_visitors: Int,
  other_purchases: Int,
) -> F64 {
  F64((visitors - purchases) * other_purchases)
    / F64((purchases + 1) * (other_visitors - other_purchases + 1))
}
