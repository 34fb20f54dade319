// A scene runs the real server on a simulated network, disk and clock. scenes/ has a file of them
// for each subject.
import server/scenarios
import ./scenes/crew { new_crew }

with scenarios

pub fn with_server(scene: fn()) {
  scenarios.run(main, settings: ["ANALYST_NAME=ada", "ANALYST_PASSWORD=ada password"], scene)
}

test "the README's example gets the reply that it shows" {
  with_server(() => {
    red = new_crew("red")
    path = red.stake([10_000, 30_000], visitors: 5_000)
    peek = red.report(path, 1, (250, 285), visitors: 5_000)
    expect peek.text_at("verdict") == "not_yet" and peek.int_at("stake") == 10_000

    last = red.report(path, 2, (500, 580), visitors: 10_000)
    expect last.body
      == `{"look":2,"stake":30000,"counts":{"control":{"visitors":10000,"purchases":500},`
        + `"variant":{"visitors":10000,"purchases":580}},"p_value":6709,"verdict":"win",`
        + `"reward":20000,"budget":80000,"next_test":{"visitors":10000,"baseline":50000,`
        + `"stake":40000,"is_affordable":true,"detectable_lift":8400}}`
  })
}
