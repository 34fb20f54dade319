// Asking for a plan that would find a lift.
import server/scenarios { Reply }
import ../main { with_server }
import ./crew { bad_rates, looks_json, new_crew, usual_rates }
import ./replies { is_about_visitors }

with scenarios

fn stakes_of(plan: Reply) -> List<Int> {
  List.filled_by(plan.int_at("looks.size"), i => plan.int_at("looks.{i}.stake"))
}

fn no_plan(stake: Int, is_affordable: Bool) -> Text {
  "\{\"stake\":{stake},\"is_affordable\":{is_affordable},"
    + `"looks":null,"chance":null,"expected_visitors":null}`
}

test "a design can be staked as it is, and its forecast only just reaches the power" {
  with_server(() => {
    red = new_crew("red", granted: 2_000_000)
    plan = red.design("looks=3&stake=50000")
    (step, stakes) = (plan.int_at("looks.0.visitors"), [3_572, 14_285, 32_143])
    expect is_about_visitors(step, 9_490)
      and plan.json_at("looks") == looks_json(stakes, visitors: step)
    expect plan.int_at("stake") == 50_000 and plan.json_at("is_affordable") == "true"
    expect plan.int_at("chance") >= 800_000
    expect is_about_visitors(plan.int_at("expected_visitors"), 22_600)

    path = red.path_of(red.post_experiment("Designed", plan.json_at("looks")))
    expect red.budget() == 1_950_000
    for field in ["chance", "expected_visitors"] {
      expect red.forecast(path).int_at(field) == plan.int_at(field)
    }

    expect red.restake(path, stakes, visitors: step - 1).status() == 200
    expect red.forecast(path).int_at("chance") < 800_000

    for (goal, expected) in [("looks=3&power=900000", 12_870), ("looks=1", 25_000)] {
      expect is_about_visitors(
        red.design("{goal}&stake=50000").int_at("looks.0.visitors"),
        expected,
      )
    }
  })
}

test "a design is free, and assumes the budget or the ceiling unless it's given a stake" {
  with_server(() => {
    red = new_crew("red", granted: 2_000_000)
    expect red.design("looks=2").int_at("stake") == 100_000

    red.grant(60_000)
    whole = red.design("looks=2")
    expect whole.int_at("stake") == 60_000 and stakes_of(whole) == [12_000, 48_000]
    dear = red.design("looks=2&stake=60001")
    expect stakes_of(dear).sum() == 60_001 and dear.json_at("is_affordable") == "false"

    expect red.design("looks=3&stake=2").body == no_plan(2, true)
    expect red.design("looks=1", "baseline=500000&lift=1").body == no_plan(60_000, true)
    expect red.budget() == 60_000

    expect red.post_experiment("Designed", whole.json_at("looks")).status() == 201
    expect red.design("looks=1").body == no_plan(0, false)
  })
}

test "a design is for the team and analysts, and needs a goal that makes sense" {
  with_server(() => {
    (red, blue) = (new_crew("red", granted: 2_000_000), new_crew("blue", granted: 2_000_000))
    path = "{red.path}/design?{usual_rates}&looks=2"
    for client in [red.pipeline, red.analyst] {
      expect client.get(path).body == red.design("looks=2&power=800000").body
    }

    expect blue.manager.get(path).status() == 404
    for goal in ["looks=100&power=990000", "looks=1&power=500000&stake=1"] {
      expect red.design(goal, "baseline=50000&lift=950000").int_at("chance") >= 500_000
    }

    for rates in bad_rates + ["baseline=50000&lift=0"] {
      expect red.design("looks=2", rates).status() == 400
    }

    for goal in ["", "looks=0", "looks=101"] { expect red.design(goal).status() == 400 }
    for bad in ["stake=100001", "stake=0", "power=990001", "power=499999"] {
      expect red.design("looks=2&{bad}").status() == 400
    }
  })
}
