// Teams, their grants and their members' roles.
import json
import server/scenarios { anonymous, kill, start }
import ../helpers { counts }
import ../main { with_server }
import ./crew { Crew, appoint, new_account, new_crew, new_session }

with scenarios

test "only an analyst makes a team, with a budget of whole millionths" {
  with_server(() => {
    (analyst, stranger) = (new_session("ada"), new_account("sam"))
    body = `{"name":"Checkout","granted":50000}`
    expect anonymous().post("/teams", body).status() == 401
    expect stranger.post("/teams", body).status() == 403

    created = analyst.post("/teams", body)
    expect created.status() == 201 and created.int_at("budget") == 50_000
    for bad in ["-1", "0.5", "1000000000001", "null"] {
      expect analyst.post("/teams", body.replace("50000", bad)).status() == 400
    }

    generous = `{"name":"Search","granted":50000,"reward_percent":99}`
    expect analyst.post("/teams", generous).int_at("reward_percent") == 99
    expect analyst.post("/teams", generous.replace("99", "100")).status() == 400
  })
}

test "members see their own teams, and an analyst sees them all" {
  with_server(() => {
    (red, blue) = (new_crew("red"), new_crew("blue"))
    expect red.budget() == 100_000 and red.manager.get(blue.path).status() == 404
    mine = red.pipeline.get("/teams")
    expect mine.int_at("items.size") == 1 and mine.text_at("items.0.name") == "red"

    first = red.analyst.get("/teams?limit=1")
    second = red.analyst.get("/teams?limit=1&from={first.text_at("next")}")
    expect [first.text_at("items.0.name"), second.text_at("items.0.name")].sorted()
      == ["blue", "red"]
  })
}

test "a role is given to an account that exists, and ends when it's taken away" {
  with_server(() => {
    red = new_crew("red")
    (sam, membership) = appoint(red.analyst, red.path, "sam", "manager")
    expect sam.get("{red.path}/members").int_at("items.size") == 3
    expect sam.put(membership, `{"role":"pipeline"}`).status() == 403
    expect red.analyst.put("{red.path}/members/nobody", `{"role":"manager"}`).status() == 404

    expect red.analyst.delete(membership).status() == 204
    expect red.analyst.delete(membership).status() == 404
    expect sam.get(red.path).status() == 404 and sam.get("/teams").int_at("items.size") == 0
  })
}

test "an analyst sets a team's total grant, and it survives a crash" {
  with_server(() => {
    red = new_crew("red")
    expect red.manager.put("{red.path}/grant", `{"granted":900000}`).status() == 403
    for _ in 0..2 {
      expect red.analyst.put("{red.path}/grant", `{"granted":150000}`).status() == 200
    }

    kill()
    start([])
    expect red.budget() == 150_000
  })
}

test "a manager who's made the pipeline can report on their stake, but no longer manage it" {
  with_server(() => {
    red = new_crew("red")
    (max, membership) = appoint(red.analyst, red.path, "max", "manager")
    both = Crew { ..red, manager: max, pipeline: max }
    path = both.stake([40_000], visitors: 10_000)
    expect red.analyst.put(membership, `{"role":"pipeline"}`).status() == 200
    for refused in [both.try_stake([1]), both.cancel(path)] {
      expect refused.status() == 403 and refused.text_at("error") == "wrong_role"
      expect refused.text_at("message") == "Only the team's manager may do that."
    }

    won = max.put("{path}/looks/1", json.encode(counts((12_000, 601), (10_000, 600))))
    expect won.text_at("verdict") == "win" and won.int_at("p_value") == 715
    expect won.int_at("reward") == 20_000 and won.int_at("budget") == 80_000
    expect won.json_at("next_test")
      == `{"visitors":10000,"baseline":50083,"stake":40000,"is_affordable":true,`
        + `"detectable_lift":8407}`
  })
}
