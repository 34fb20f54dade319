// These tests run the real server on a simulated network, disk and clock.
import server/scenarios { Reply, TestClient, anonymous, as_user, kill, start }

with scenarios

fn with_server(scene: fn()) {
  scenarios.run(main, settings: ["ANALYST_NAME=ada", "ANALYST_PASSWORD=ada password"], scene)
}

fn enter(path: Str, name: Str) -> Reply {
  anonymous().post(path, "name={name}&password={name}+password", :form)
}

fn log_in_analyst() -> TestClient { as_user("ada").with_login(enter("/login", "ada")) }

test "only an analyst makes a team, with a budget of whole millionths" {
  with_server(() => {
    (analyst, stranger) = (log_in_analyst(), as_user("sam").with_login(enter("/join", "sam")))
    body = `{"name":"Checkout","granted":50000}`
    expect anonymous().post("/teams", body).status() == 401
    expect stranger.post("/teams", body).status() == 403

    created = analyst.post("/teams", body)
    expect created.status() == 201 and created.int_at("budget") == 50_000
    for bad in ["-1", "0.5", "1000000000001", "null"] {
      expect analyst.post("/teams", body.replace("50000", bad)).status() == 400
    }
  })
}
