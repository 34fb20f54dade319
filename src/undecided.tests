import random

// Each look is given as its variance and its own chance of passing.
fn first_passes(looks: [(F64, F64)]) -> List<Int> {
  var undecided = Undecided(), chances = List<Int>()
  for (variance, chance) in looks { chances.push(undecided.take_look(variance, chance)) }
  chances
}

test "a first look has its own chance" {
  chance = each(0, 1, 25_000, 500_000, 800_000, 999_999, million)
  expect (first_passes([(7.0, F64(chance) / 1e6)])[0] - chance).abs() <= 50
}

// By Sparre Andersen's theorem, an even walk stays under 0 for n steps (2n choose n) / 4^n of the
// time.
test "a hundred even looks at an even walk have the chances that theory gives" {
  var left = 1e6
  for i, chance in first_passes(List.filled_by(100, i => (F64(i + 1), 0.5))) {
    won = left / F64(2 * i + 2)
    expect F64(chance).is_near(won, 100.0)
    left -= won
  }
}

test "looks that are far apart are independent, and those that are close together are the same" {
  far = first_passes([(1e-6, 0.3), (1e9, 0.5)])
  expect (far[1] - 350_000).abs() <= 50

  close = first_passes(List.filled_by(100, i => (1e9 + F64(i), if i < 99 { 0.3 } else { 0.4 })))
  expect close[1..99].sum() <= 50 and (close[99] - 100_000).abs() <= 200
}

// Draws many walks, and returns the millionths of them that first pass at each look.
fn sampled_first_passes(edit rng: random.Rng, looks: [(F64, F64)]) -> List<Int> {
  cutoffs = looks.map(((variance, chance)) => normal.cutoff(chance) * variance.sqrt())
  var chances = List.filled(looks.size, 0)
  for _ in 0..250_000 {
    var lead = 0.0, variance_so_far = 0.0
    for i, (variance, _) in looks {
      lead += rng.normal() * (variance - variance_so_far).sqrt()
      variance_so_far = variance
      if lead > cutoffs[i] {
        chances[i] += 4
        break
      }
    }
  }

  chances
}

// The sample itself may be off by 3000.
test "any looks have a random walk's chances, however they're spaced and their chances move" {
  set_time_limit(120s)
  var rng = random.new(1), variance = 1.0
  (usual_gap, swing) = (each(1e-10, 1e-7, 1e-5, 1e-4, 1e-3, 0.1), each(0.002, 0.02, 0.3))
  var looks = List<(F64, F64)>()
  for _ in 0..100 {
    looks.push((variance, 0.4 + swing * rng.float()))
    variance += if rng.below(50) == 0 { 0.3 } else { usual_gap * (0.1 + rng.float()) }
  }

  (shown, sampled) = (first_passes(looks), sampled_first_passes(edit rng, looks))
  expect (shown.sum() - sampled.sum()).abs() < 5_000
  for i, chance in shown { expect (chance - sampled[i]).abs() < 5_000 }
}

expect first_passes([(0.0, 0.0), (0.0, 1.0), (0.0, 1.0)]) == [0, million, 0]
expect first_passes([(1.0, 0.5), (2.0, 0.0), (3.0, 1.0)]) == [500_000, 0, 500_000]
