import ./evidence { million }

fn stakes(looks: Int, stake: Int) -> List<Int> { proposal(looks, stake, 1).map(look => look.stake) }

expect stakes(3, 50_000) == [3_572, 14_285, 32_143]
expect stakes(2, 60_000) == [12_000, 48_000]
expect stakes(1, 100_000) == [100_000]
expect stakes(100, 100) == List.filled(100, 1)

test "the stake is shared by the squares of the looks' numbers" (looks: LookCount, spare: u16) {
  squares = List.filled_by(looks, i => (i + 1) * (i + 1))
  shared = stakes(looks, looks + spare)
  for i in 0..looks - 1 { expect shared[i] == 1 + squares[i] * spare / squares.sum() }
  expect shared.sum() == looks + spare
}

// Three visitors in each arm would only tie the stake.
test "a lift that's certain needs just the visitors that can win" {
  found = suggest(1, 50_000, Rates { baseline: 0, lift: million }, 990_000) else panic("no plan")
  expect found.looks[0].visitors == 4 and found.forecast.chance == million
}

test "a design's forecast only just reaches its power, at any rates" {
  set_time_limit(120s)
  (looks, stake, power) = each((1, 1, 990_000), (7, 100_000, 500_000), (30, 31, 800_000))
  (baseline, lift) = each((0, 1), (0, million), (1, 999_998), (500_000, 300), (999_999, 1))
  rates = Rates { baseline, lift }
  found = suggest(looks, stake, rates, power) else panic("no plan")
  expect found.forecast.chance >= power

  step = found.looks[0].visitors
  if step > 1 {
    expect trial(looks, stake, step - 1, rates).forecast.chance < power
  }
}

expect suggest(3, 2, Rates { baseline: 0, lift: million }, 800_000) is none
expect suggest(3, 3, Rates { baseline: 0, lift: million }, 800_000) is not none
expect suggest(100, 100_000, Rates { baseline: 500_000, lift: 1 }, 500_000) is none
