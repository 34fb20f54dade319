import ./evidence { million }
import ./helpers { chance_of_buyers, counts }
import ./plans { PlannedLook }

// Each look is given as its visitors and its stake.
fn planned(looks: [(Int, Int)]) -> Experiment {
  Experiment("Test", looks.map(((visitors, stake)) => PlannedLook { visitors, stake }), 50)
}

fn wins(stake: Int, seen: Counts) -> Bool {
  var tested = planned([(1, stake)])
  tested.report(0, seen)
  tested.is_won()
}

test "a win takes a p-value below the stake, and a tie isn't one" {
  one_in_twenty = counts((3, 0), (3, 3))
  expect wins(50_001, one_in_twenty) and not wins(50_000, one_in_twenty)
  expect wins(1, counts((100, 0), (100, 100)))
}

test "no stake buys a win for a variant that's level or behind" {
  expect not wins(million, counts((100, 10), (100, 10)))
  expect not wins(million, counts((100, 11), (100, 10)))
  expect not wins(million, counts((10, 5), (1_000, 400)))
}

test "a look is tested against its own stake, with nothing carried over" {
  seen = counts((10_000, 500), (10_000, 560))  // Its p-value is 31,265 millionths.
  var tested = planned([(100, 30_000), (200, 30_000), (300, 32_000), (400, 1)])
  for look in 0..3 { tested.report(look, seen) }
  expect tested.outcomes.map(outcome => outcome.is_win) == [false, false, true]
  expect tested.status() == :won
  expect tested.report(3, seen) fails :already_won
}

test "looks are taken in order, when they're due, and on running totals" {
  var tested = planned([(100, 5_000), (200, 5_000)])
  expect tested.report(1, counts((200, 9), (200, 9))) fails :out_of_order
  expect tested.report(0, counts((100, 9), (99, 9))) fails :too_early
  expect tested.report(0, counts((99, 9), (100, 9))) fails :too_early
  expect tested.status() == :planned

  tested.report(0, counts((300, 9), (300, 9)))
  expect tested.status() == :running
  expect tested.report(1, counts((299, 9), (300, 9))) fails :counts_fell
  expect tested.report(1, counts((300, 8), (300, 9))) fails :counts_fell
  expect tested.report(1, counts((300, 9), (299, 9))) fails :counts_fell
  expect tested.report(1, counts((300, 9), (300, 8))) fails :counts_fell
  tested.report(1, counts((300, 9), (300, 9)))
  expect tested.status() == :inconclusive
}

test "the first results lock the stake, and can be repeated but not replaced" {
  var tested = planned([(100, 5_000), (200, 5_000)])
  tested.report(0, counts((100, 9), (100, 9)))
  locked = copy tested
  expect tested.restake([PlannedLook { visitors: 100, stake: 9_000 }]) fails :stake_locked
  expect tested.cancel() fails :stake_locked
  expect tested.report(0, counts((100, 9), (100, 50))) fails :already_reported
  tested.report(0, counts((100, 9), (100, 9)))
  expect tested == locked
}

test "a discovery earns back a share of the whole stake, rounded down" {
  (stake, percent, reward) = each((1_000, 50, 500), (999, 50, 499), (100, 99, 99), (2, 1, 0))
  looks = [PlannedLook { visitors: 100, stake: 1 }, PlannedLook { visitors: 200, stake: stake - 1 }]
  var tested = Experiment("Test", copy looks[..], percent)
  expect tested.cost() == stake
  tested.report(0, counts((100, 0), (100, 100)))
  expect tested.reward == reward and tested.cost() == stake - reward
}

test "a voided win costs its whole stake, and sending its look again earns nothing" {
  seen = counts((100, 0), (100, 100))
  var tested = planned([(100, 5_000), (200, 5_000)])
  expect tested.void() fails :not_won
  tested.report(0, seen)
  won = copy tested
  for _ in 0..2 {
    tested.void()
    tested.report(0, seen)
    expect tested.status() == :voided and tested.outcomes == won.outcomes
    expect tested.reward == 0 and tested.cost() == 10_000
  }
}

test "a canceled experiment takes no results" {
  var tested = planned([(100, 5_000)])
  tested.cancel()
  expect tested.report(0, counts((100, 0), (100, 100))) fails :canceled
}

// This is what the whole service is for. It adds up every way that two looks could go.
test "a variant that's no different wins no more often than was staked" {
  (rate, stake) = (each(100_000, 500_000, 800_000), each(1_000, 25_000, 200_000))
  chances = List.filled_by(11, buyers => chance_of_buyers(buyers, 10, rate))
  var false_alarms = 0.0
  for control in 0..=10 {
    for variant in 0..=10 {
      var first = planned([(10, stake), (20, stake)])
      first.report(0, counts((10, control), (10, variant)))
      for more_control in 0..=10 {
        for more_variant in 0..=10 {
          var second = copy first
          totals = counts((20, control + more_control), (20, variant + more_variant))
          if not second.is_won() { second.report(1, totals) }
          if not second.is_won() { continue }
          false_alarms += chances[control] * chances[variant] * chances[more_control]
            * chances[more_variant]
        }
      }
    }
  }

  expect 0.0 < false_alarms <= F64(2 * stake) / 1e6
}
