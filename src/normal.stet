// The standard normal distribution.

// The chance of a value above `z`.
pub fn chance_above(z: F64) -> F64 { (z / (2.0).sqrt()).erfc() / 2.0 }

// Returns the value that's exceeded with this chance. It's 8 for a chance of 0, and -8 for 1, since
// under 1e-15 of the distribution lies beyond those.
pub fn cutoff(chance: F64) -> F64 {
  var low = -8.0, high = 8.0
  for _ in 0..40 {
    middle = (low + high) / 2.0
    if chance_above(middle) >= chance { low = middle } else { high = middle }
  }

  low
}

expect cutoff(0.025).is_near(1.959964, 1e-6) and cutoff(0.975).is_near(-1.959964, 1e-6)
expect cutoff(1e-6).is_near(4.753424, 1e-6) and cutoff(0.0).is_near(8.0, 1e-6)
