// Making, changing and canceling a stake.
import tasks
import server/scenarios { Reply }
import ../main { with_server }
import ./crew { experiment_json, looks_json, new_crew }
import ./replies { is_conflict, is_refused }

with scenarios

fn is_over_ceiling(reply: Reply) -> Bool {
  is_refused(reply, "bad_request", "looks")
    and reply.text_at("message") == "looks: can't stake more than 100000 in all"
}

test "a stake comes out of the budget at once, and can't be more than is left" {
  with_server(() => {
    red = new_crew("red")
    shown = red.pipeline.get(red.stake([10_000, 30_000]))
    expect shown.int_at("stake") == 40_000 and shown.int_at("looks.1.stake") == 30_000
    expect red.budget() == 60_000

    expect is_conflict(red.try_stake([60_000, 1]), "over_budget")
    expect red.try_stake([60_000]).status() == 201 and red.budget() == 0
    expect red.analyst.put("{red.path}/grant", `{"granted":99999}`).status() == 409
    expect red.analyst.get("{red.path}/experiments").int_at("items.size") == 2
  })
}

test "a plan that makes no sense is refused, and so is anyone but a manager" {
  with_server(() => {
    red = new_crew("red")
    bad_stakes: List<List<Int>> = [[], [0], [500, -1], [600_000, 400_001], List.filled(101, 1)]
    for stakes in bad_stakes { expect red.try_stake(stakes).status() == 400 }

    (path, body) = ("{red.path}/experiments", experiment_json("Banner", looks_json([5, 5])))
    for bad in [body.replace("2000", "1000"), body.replace("1000", "0"), body.replace("5", "0.5")] {
      expect red.manager.post(path, bad).status() == 400
    }

    expect red.pipeline.post(path, body).status() == 403
    expect red.analyst.post(path, body).status() == 403
    expect red.budget() == 100_000
  })
}

test "a plan that's refused is told which limit it breaks" {
  with_server(() => {
    red = new_crew("red")
    for (refused, why) in [
      (red.try_stake(List.filled(101, 1)), "must have 1 to 100 looks"),
      (red.try_stake([1, 1], 2_000, step: -1_000), "must each have more visitors than the last"),
      (red.try_stake([60_000, 60_000], 2_000, step: -1_000), "can't stake more than 100000 in all"),
    ] {
      expect is_refused(refused, "bad_request", "looks")
      expect refused.text_at("message") == "looks: {why}"
    }

    expect red.budget() == 100_000
  })
}

test "managers who stake at the same time can't overdraw the budget" {
  with_server(() => {
    red = new_crew("red")
    statuses = simulate(only: [], () => tasks.map_index(3, _ => red.try_stake([40_000]).status()))
    expect statuses.sorted() == [201, 201, 409] and red.budget() == 20_000
  })
}

test "a changed stake costs or returns the difference" {
  with_server(() => {
    red = new_crew("red")
    path = red.stake([10_000, 30_000])
    expect red.restake(path, [5_000]).status() == 200 and red.budget() == 95_000
    expect red.restake(path, [50_000, 50_000]).status() == 200 and red.budget() == 0
    expect red.restake(path, [99_999]).status() == 200 and red.try_stake([1]).status() == 201
    expect is_conflict(red.restake(path, [100_000]), "over_budget")
    expect red.manager.get(path).int_at("stake") == 99_999
  })
}

test "an experiment's looks stake at most 10% in all" {
  with_server(() => {
    red = new_crew("red", granted: 2_000_000)
    staked = red.try_stake([40_000, 60_000])
    path = red.path_of(staked)
    expect red.budget() == 1_900_000

    expect is_over_ceiling(red.try_stake([40_000, 60_001]))
    expect is_over_ceiling(red.restake(path, [40_000, 60_001]))
    expect red.manager.get(path).body == staked.body and red.budget() == 1_900_000
  })
}

test "a plan that's over the ceiling is told so, whatever its size and the budget" {
  with_server(() => {
    red = new_crew("red")
    path = red.stake([100_000])
    too_large: List<List<Int>> = [
      [100_001],
      [1_000_001],
      [600_000, 600_000],
      List.filled(100, 1_001),
      List.filled(100, Int.max_value()),
    ]

    for stakes in too_large {
      expect is_over_ceiling(red.try_stake(stakes)) and is_over_ceiling(red.restake(path, stakes))
    }
  })
}

test "a canceled experiment's stake is returned once" {
  with_server(() => {
    red = new_crew("red")
    (path, _) = (red.stake([10_000, 30_000]), red.stake([50_000]))
    for _ in 0..2 {
      expect red.cancel(path).text_at("status") == "canceled" and red.budget() == 50_000
    }

    expect is_conflict(red.restake(path, [5_000]), "canceled")
  })
}
