// Asking what another test could detect.
import server/scenarios
import ../main { with_server }
import ./crew { new_crew }

with scenarios

test "an estimate is free, and assumes the whole budget unless it's given a stake" {
  with_server(() => {
    red = new_crew("red")
    path = "{red.path}/estimate?visitors=10000&baseline=50000"
    modest = red.manager.get("{path}&stake=25000")
    expect modest.int_at("detectable_lift") == 9_098 and modest.json_at("is_affordable") == "true"
    expect red.manager.get(path).int_at("stake") == 100_000
    expect red.manager.get("{path}&stake=0").status() == 400
    expect red.budget() == 100_000

    red.grant(60_000)
    expect red.manager.get("{path}&stake=60001").json_at("is_affordable") == "false"
    whole = red.manager.get(path)
    expect whole.int_at("stake") == 60_000 and whole.int_at("detectable_lift") == 7_752
  })
}

test "an estimate never assumes a stake over the ceiling" {
  with_server(() => {
    red = new_crew("red", granted: 2_000_000)
    path = "{red.path}/estimate?visitors=10000&baseline=50000"
    largest = red.manager.get(path)
    expect largest.int_at("stake") == 100_000 and largest.int_at("detectable_lift") == 6_853
    expect red.manager.get("{path}&stake=100000").body == largest.body
    expect red.manager.get("{path}&stake=100001").status() == 400
  })
}

test "a verdict says what another test could detect with what's left" {
  with_server(() => {
    red = new_crew("red")
    path = red.stake([70_000])
    asked = red.manager.get("{red.path}/estimate?visitors=1000&baseline=50000&stake=30000")
    expect red.report(path, 1, (50, 50)).json_at("next_test") == asked.body

    _ = red.stake([30_000])
    broke = red.manager.get("{path}/looks/1")
    expect broke.int_at("next_test.stake") == 0
      and broke.json_at("next_test.detectable_lift") == "null"
  })
}
