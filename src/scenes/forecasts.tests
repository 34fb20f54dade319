// Asking how an experiment is likely to end.
import server/scenarios { Reply }
import ../main { with_server }
import ./crew { bad_rates, new_crew, usual_rates }
import ./replies { is_about_chance, is_about_visitors, is_conflict }

with scenarios

// Each look is given as its number and its chance.
fn expect_chances(forecast: Reply, looks: [(Int, Int)]) {
  expect forecast.int_at("looks.size") == looks.size
  for i, (look, chance) in looks {
    expect forecast.int_at("looks.{i}.look") == look
    expect is_about_chance(forecast.int_at("looks.{i}.chance"), chance)
  }

  expect forecast.int_at("chance")
    == List.filled_by(looks.size, i => forecast.int_at("looks.{i}.chance")).sum()
}

test "a forecast before any results has the chance of each look" {
  with_server(() => {
    red = new_crew("red", granted: 2_000_000)
    path = red.stake([5_000, 15_000, 30_000], visitors: 10_000)
    hopeful = red.forecast(path)
    expect_chances(hopeful, [(1, 155_000), (2, 376_000), (3, 283_000)])
    expect is_about_chance(hopeful.int_at("chance"), 814_000)
    expect is_about_visitors(hopeful.int_at("expected_visitors"), 23_150)
    expect is_about_chance(red.forecast(path, "baseline=50000&lift=0").int_at("chance"), 37_000)

    tiny = red.stake([50_000], visitors: 3)
    expect red.forecast(tiny, "baseline=0&lift=1000000").body
      == `{"looks":[{"look":1,"chance":0}],"chance":0,"expected_visitors":3}`
  })
}

test "a forecast starts from the last reported counts" {
  with_server(() => {
    red = new_crew("red", granted: 2_000_000)
    for (purchases, second, third) in [(550, 529_000, 335_000), (450, 1_000, 120_000)] {
      path = red.stake([5_000, 15_000, 30_000], visitors: 10_000)
      _ = red.report(path, 1, (500, purchases), visitors: 10_000)
      expect_chances(red.forecast(path), [(2, second), (3, third)])
    }
  })
}

test "after a late look, a forecast knows the next verdicts but doesn't give them" {
  with_server(() => {
    red = new_crew("red", granted: 2_000_000)
    path = red.stake([5_000, 15_000, 30_000], visitors: 10_000)
    late = red.report(path, 1, (1_500, 1_610), visitors: 30_000)
    expect late.text_at("verdict") == "not_yet" and late.int_at("p_value") == 22_353

    certain = `{"looks":[{"look":2,"chance":0},{"look":3,"chance":1000000}],"chance":1000000,`
      + `"expected_visitors":30000}`
    expect red.forecast(path).body == certain
    expect red.manager.get(path).text_at("status") == "running" and red.budget() == 1_950_000

    hopeless = red.stake([5_000, 15_000, 30_000], visitors: 10_000)
    _ = red.report(hopeless, 1, (1_500, 1_560), visitors: 30_000)
    expect red.forecast(hopeless).body == certain.replace("1000000", "0")
  })
}

test "a forecast of a hundred close looks with uneven stakes is near the real test's" {
  with_server(() => {
    red = new_crew("red", granted: 2_000_000)
    uneven = red.stake(List.filled_by(100, i => [600, 100][i % 2]), visitors: 1_000_000, step: 1)
    expect is_about_chance(red.forecast(uneven, "baseline=100&lift=50").int_at("chance"), 449_338)
    expect is_about_chance(
      red.forecast(uneven, "baseline=50000&lift=1000").int_at("chance"),
      497_500,
    )

    peeks = List.filled_by(99, i => [400, 200][i % 2])
    path = red.stake(peeks + [20_000], visitors: 1_000_000, step: 1)
    shown = red.forecast(path, "baseline=100&lift=50")
    chances = List.filled_by(100, i => shown.int_at("looks.{i}.chance"))
    expect is_about_chance(chances[99], 451_982) and chances.sum() == shown.int_at("chance")
  })
}

test "a forecast is for the team and analysts, and needs rates that make sense" {
  with_server(() => {
    (red, blue) = (new_crew("red", granted: 2_000_000), new_crew("blue", granted: 2_000_000))
    path = red.stake([5_000, 5_000])
    _ = red.report(path, 1, (50, 50))
    for client in [red.pipeline, red.analyst] {
      expect client.get("{path}/forecast?{usual_rates}").body == red.forecast(path).body
    }

    expect blue.forecast(path).status() == 404
    expect red.forecast("{red.path}/experiments/none").status() == 404
    expect red.forecast(path, "baseline=50000&lift=950000").status() == 200
    for rates in bad_rates { expect red.forecast(path, rates).status() == 400 }
  })
}

test "a finished experiment has no forecast" {
  with_server(() => {
    red = new_crew("red", granted: 2_000_000)
    (won, inconclusive, canceled) =
      (red.stake([5_000, 5_000]), red.stake([5_000]), red.stake([5_000]))
    _ = (red.report(won, 1, (50, 90)), red.report(inconclusive, 1, (50, 50)), red.cancel(canceled))
    for path in [won, inconclusive, canceled] { expect is_conflict(red.forecast(path), "finished") }
  })
}
