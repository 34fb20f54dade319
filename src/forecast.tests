import random
import ./helpers { counts, likely_buyers, pick }

// Each look that's still to come is given as its visitors and its stake. If there are counts, they
// were reported at a look before those.
data Case { looks: List<(Int, Int)>, baseline: Int, lift: Int, seen: Counts? = none }

fn Case.forecast(self) -> Forecast {
  var looks = @looks.map(((visitors, stake)) => PlannedLook { visitors, stake })
  var outcomes = List<Outcome>()
  if @seen is some(last) {
    looks.insert(0, PlannedLook { visitors: 1, stake: 1 })
    outcomes.push(Outcome { counts: last, p_value: last.p_value(), is_win: false })
  }

  of(looks, outcomes, Rates { baseline: @baseline, lift: @lift })
}

fn Case.chances(self) -> List<Int> { @forecast().looks.map(shown => shown.chance) }

// The control's and the variant's.
data Pair { visitors: (Int, Int), purchases: (Int, Int) }

fn Case.start(self) -> Pair {
  Counts { control, variant } = @seen else return Pair { visitors: (0, 0), purchases: (0, 0) }
  Pair {
    visitors: (control.visitors, variant.visitors),
    purchases: (control.purchases, variant.purchases),
  }
}

fn passes(visitors: (Int, Int), purchases: (Int, Int), stake: Int) -> Bool {
  seen = counts((visitors.0, purchases.0), (visitors.1, purchases.1))
  seen.variant_leads() and seen.p_value() < stake
}

// Adds new buyers to the first of each pair of purchases, and then swaps the pair.
fn add_and_swap(ways: Map<(Int, Int), F64>, buyers: [(Int, F64)]) -> Map<(Int, Int), F64> {
  var added = Map<(Int, Int), F64>()
  for (first, second), chance in ways {
    for (more, likelihood) in buyers {
      if chance * likelihood < 1e-10 { continue }
      added.get_or_insert((second, first + more), 0.0) += chance * likelihood
    }
  }

  added
}

// Follows every likely pair of purchases through the looks, and puts each to the service's own
// test.
fn Case.real_chances(self) -> List<F64> {
  var visitors = @start().visitors, ways = Map.of_pairs([(@start().purchases, 1.0)])
  var chances = List<F64>()
  for (planned, stake) in @looks {
    ways = add_and_swap(ways, likely_buyers(max(planned - visitors.0, 0), @baseline))
    ways = add_and_swap(ways, likely_buyers(max(planned - visitors.1, 0), @baseline + @lift))
    visitors = (max(visitors.0, planned), max(visitors.1, planned))
    before = ways.values().sum()
    ways.retain((purchases, _) => not passes(visitors, purchases, stake))
    chances.push(before - ways.values().sum())
  }

  chances
}

// The largest error in any look's chance, or in their sum, in millionths.
fn Case.error_from(self, real: [F64]) -> F64 {
  shown = @forecast()
  var worst = (F64(shown.chance) - 1e6 * real.sum()).abs()
  for i, look in shown.looks { worst = max(worst, (F64(look.chance) - 1e6 * real[i]).abs()) }
  worst
}

// A close race, in which each arm expects `buyers` new buyers and non-buyers or more by the first
// look. Later ones may follow after a single visitor, and the arms may start out unequal.
fn close_race(
  edit rng: random.Rng,
  buyers: Int,
  baselines: [Int] = [10_000, 100_000, 450_000, 500_000, 900_000],
) -> Case {
  baseline = pick(edit rng, baselines)
  unit = buyers * million / min(baseline, million - baseline)
  reported = pick(edit rng, [0, 0, unit / 10, unit, 5 * unit])
  deviations = F64(baseline) * F64(million - baseline) * 2.0 / F64(unit + reported)
  lift = (deviations.sqrt() * 4.0 * rng.float()).to_int_clamped(0, million)

  var seen: Counts? = none
  if reported > 0 {
    arms = [baseline, baseline + rng.below(lift + 1)].map(rate => {
      visitors = reported - pick(edit rng, [0, 0, min(reported, unit) / 2])
      (visitors, visitors * rate / million)
    })

    seen = counts(arms[0], arms[1])
  }

  var visitors = reported + buyers * million / min(baseline, million - baseline - lift) + 1
  var looks = List<(Int, Int)>()
  for _ in 0..pick(edit rng, [2, 3, 5]) {
    looks.push((visitors, pick(edit rng, [1, 300, 5_000, 20_000, 20_000, 25_000, 190_000])))
    visitors += pick(edit rng, [1, unit / 50, unit / 5, unit])
  }

  Case { looks, baseline, lift, seen }
}

// README.md promises 20000, and these tests hold a forecast to half of that.
test "with 100 new buyers and non-buyers, each chance is within 10000 of the real test's" {
  set_time_limit(120s)
  var rng = random.new(each(0..4))
  for _ in 0..10 {
    case = close_race(edit rng, 100)
    expect case.error_from(case.real_chances()) < 10_000.0
  }
}

test "each chance of a hundred looks is within 10000, however close together they come" {
  set_time_limit(120s)
  step = each(1, 10)
  looks = List.filled_by(100, i => (250 + i * step, 1_000))
  case = Case { looks, baseline: 500_000, lift: 100_000 }
  expect case.error_from(case.real_chances()) < 10_000.0
}

// A close race with dozens of looks, which may be far less than a purchase apart. Their stakes go
// up and down, and the last may be much the largest.
fn crowded_race(edit rng: random.Rng) -> Case {
  var case = close_race(edit rng, 100, [100, 1_000, 50_000, 500_000, 999_000])
  per_purchase = million / min(case.baseline, million - case.baseline)
  (count, widest_gap) = (pick(edit rng, [40, 99]), 1 + per_purchase / pick(edit rng, [1, 10, 100]))
  var visitors = case.looks[0].0
  case.looks.clear()
  for _ in 1..count {
    case.looks.push((visitors, pick(edit rng, [1, 100, 200, 400, 800])))
    visitors += 1 + rng.below(widest_gap)
  }

  case.looks.push((visitors, pick(edit rng, [400, 20_000])))
  case
}

test "each chance of many close looks is within 10000, whatever their stakes" {
  set_time_limit(120s)
  var rng = random.new(each(0..8))
  for _ in 0..2 {
    case = crowded_race(edit rng)
    expect case.error_from(case.real_chances()) < 10_000.0
  }
}

// For experiments that are too large to follow every outcome. It draws the new buyers of many.
fn Case.sampled_chances(self, edit rng: random.Rng) -> List<F64> {
  runs = 40_000
  var chances = List.filled(@looks.size, 0.0)
  for _ in 0..runs {
    var now = @start()
    for i, (planned, stake) in @looks {
      now.purchases.0 += draw_buyers(edit rng, planned - now.visitors.0, @baseline)
      now.purchases.1 += draw_buyers(edit rng, planned - now.visitors.1, @baseline + @lift)
      now.visitors = (planned, planned)
      if passes(now.visitors, now.purchases, stake) {
        chances[i] += 1.0 / F64(runs)
        break
      }
    }
  }

  chances
}

fn draw_buyers(edit rng: random.Rng, visitors: Int, rate: Int) -> Int {
  (n, p) = (F64(visitors), F64(rate) / 1e6)
  if visitors == 1 {
    return if rng.float() < p { 1 } else { 0 }
  }

  (n * p + rng.normal() * (n * p * (1.0 - p)).sqrt()).round().to_int_clamped(0, visitors)
}

test "each chance is within 10000 with thousands of buyers, either side of where counting stops" {
  set_time_limit(120s)
  var rng = random.new(each(0..8))
  case = close_race(edit rng, pick(edit rng, [4_000, 8_000]))
  expect case.error_from(case.sampled_chances(edit rng)) < 10_000.0
}

test "a look that needs no new visitors is judged as its report would be" {
  seen = counts((30_000, 1_500), (30_000, 1_610))  // Its p-value is 22,353 millionths.
  looks: List<(Int, Int)> = [(20_000, 22_353), (25_000, 22_354), (30_000, 50_000), (90_000, 9)]
  case = Case { looks, baseline: each(0, 50_000, million), lift: 0, seen }
  expect case.chances() == [0, million, 0, 0] and case.forecast().expected_visitors == 30_000

  behind = counts((100, 11), (100, 10))
  expect Case { looks: [(100, 999_999)], baseline: 0, lift: million, seen: behind }.chances() == [0]
}

test "an arm that already has a look's visitors stays as it is" {
  looks: List<(Int, Int)> = [(2_000, 5_000), (3_000, 20_000), (6_000, 20_000)]
  seen = each(counts((4_000, 200), (1_000, 65)), counts((1_000, 45), (4_000, 250)))
  case = Case { looks, baseline: 50_000, lift: 12_000, seen }
  expect case.error_from(case.real_chances()) < 10_000.0

  // Only the smaller arm counts, and it has just the planned visitors.
  [first, second, _] = case.chances() else panic("there are three looks")
  expect case.forecast().expected_visitors
    == (2_000 * first + 3_000 * second + 6_000 * (million - first - second)) / million
}

test "a look that even the best result couldn't win has no chance" {
  (baseline, lift) = each((0, million), (1, 999_998), (300_000, 600_000))
  tie = Case { looks: [(3, 50_000), (4, 14_286), (5, 3_968)], baseline, lift }.chances()
  expect tie[0] == 0 and tie[1] > 0 and tie[2] == 0

  // Three more purchases would only bring its p-value down to its stake.
  seen = counts((1_000, 50), (1_000, 65))
  stake = counts((1_003, 50), (1_003, 68)).p_value()
  expect Case { looks: [(1_003, stake)], baseline, lift, seen }.chances() == [0]
  expect Case { looks: [(1_003, stake + 1)], baseline, lift, seen }.chances() != [0]
}

// Each count of digits is about as likely as any other, and so is each end of the range.
fn any_up_to(edit rng: random.Rng, limit: Int) -> Int {
  some_way = F64(limit + 1).pow(rng.float()).to_int_clamped(1, limit + 1) - 1
  pick(edit rng, [some_way, some_way, limit - some_way])
}

fn any_case(edit rng: random.Rng) -> Case {
  limit = 2 + any_up_to(edit rng, 999_999_998)
  count = pick(edit rng, [1, 2, 5, 99])
  sizes = Set.of(List.filled_by(count, _ => 2 + any_up_to(edit rng, limit - 2))).keys().sorted()
  looks = sizes.map(visitors => (visitors, 1 + any_up_to(edit rng, 999_999 / count - 1)))
  arms = [0, 1].map(_ => {
    visitors = 1 + any_up_to(edit rng, limit - 1)
    (visitors, any_up_to(edit rng, visitors))
  })

  baseline = any_up_to(edit rng, million)
  seen = if rng.below(2) == 0 { some(counts(arms[0], arms[1])) } else { none }
  Case { looks, baseline, lift: any_up_to(edit rng, million - baseline), seen }
}

test "any experiment has a forecast, which gives no hope to a look that can't win" {
  set_time_limit(120s)
  var rng = random.new(each(0..4))
  for _ in 0..500 {
    case = any_case(edit rng)
    (start, shown) = (case.start(), case.forecast())
    ends = case.looks.map(((planned, _)) => max(planned, min(start.visitors.0, start.visitors.1)))
    expect ends[0] <= shown.expected_visitors <= ends[ends.size - 1]
    for i, (planned, stake) in case.looks {
      visitors = (max(start.visitors.0, planned), max(start.visitors.1, planned))
      best = (start.purchases.0, start.purchases.1 + visitors.1 - start.visitors.1)
      expect shown.looks[i].chance == 0 or passes(visitors, best, stake)
    }
  }
}

test "with no lift, a new experiment is given no more hope than it staked" {
  var rng = random.new(1)
  for _ in 0..500 {
    case = Case { ..any_case(edit rng), lift: 0, seen: none }
    for i, chance in case.chances() { expect chance <= case.looks[i].1 + 100 }
  }
}
