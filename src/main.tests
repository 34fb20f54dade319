// A scene runs the real server on a simulated network, disk and clock. scenes/ has a file of them
// for each subject.
import json
import random
import tasks
import server/scenarios { Reply, anonymous, kill, start }
import ./helpers { counts, pick }
import ./scenes/crew {
  Crew, appoint, experiment_json, looks_json, new_account, new_crew, new_session,
}
import ./scenes/replies { is_conflict, is_refused }

with scenarios

pub fn with_server(scene: fn()) {
  scenarios.run(main, settings: ["ANALYST_NAME=ada", "ANALYST_PASSWORD=ada password"], scene)
}

test "only an analyst makes a team, with a budget of whole millionths" {
  with_server(() => {
    (analyst, stranger) = (new_session("ada"), new_account("sam"))
    body = `{"name":"Checkout","granted":50000}`
    expect anonymous().post("/teams", body).status() == 401
    expect stranger.post("/teams", body).status() == 403

    created = analyst.post("/teams", body)
    expect created.status() == 201 and created.int_at("budget") == 50_000
    for bad in ["-1", "0.5", "1000000000001", "null"] {
      expect analyst.post("/teams", body.replace("50000", bad)).status() == 400
    }

    generous = `{"name":"Search","granted":50000,"reward_percent":99}`
    expect analyst.post("/teams", generous).int_at("reward_percent") == 99
    expect analyst.post("/teams", generous.replace("99", "100")).status() == 400
  })
}

test "members see their own teams, and an analyst sees them all" {
  with_server(() => {
    (red, blue) = (new_crew("red"), new_crew("blue"))
    expect red.budget() == 100_000 and red.manager.get(blue.path).status() == 404
    mine = red.pipeline.get("/teams")
    expect mine.int_at("items.size") == 1 and mine.text_at("items.0.name") == "red"

    first = red.analyst.get("/teams?limit=1")
    second = red.analyst.get("/teams?limit=1&from={first.text_at("next")}")
    expect [first.text_at("items.0.name"), second.text_at("items.0.name")].sorted()
      == ["blue", "red"]
  })
}

test "a role is given to an account that exists, and ends when it's taken away" {
  with_server(() => {
    red = new_crew("red")
    (sam, membership) = appoint(red.analyst, red.path, "sam", "manager")
    expect sam.get("{red.path}/members").int_at("items.size") == 3
    expect sam.put(membership, `{"role":"pipeline"}`).status() == 403
    expect red.analyst.put("{red.path}/members/nobody", `{"role":"manager"}`).status() == 404

    expect red.analyst.delete(membership).status() == 204
    expect red.analyst.delete(membership).status() == 404
    expect sam.get(red.path).status() == 404 and sam.get("/teams").int_at("items.size") == 0
  })
}

test "an analyst sets a team's total grant, and it survives a crash" {
  with_server(() => {
    red = new_crew("red")
    expect red.manager.put("{red.path}/grant", `{"granted":900000}`).status() == 403
    for _ in 0..2 {
      expect red.analyst.put("{red.path}/grant", `{"granted":150000}`).status() == 200
    }

    kill()
    start([])
    expect red.budget() == 150_000
  })
}

test "a stake comes out of the budget at once, and can't be more than is left" {
  with_server(() => {
    red = new_crew("red")
    shown = red.pipeline.get(red.stake([10_000, 30_000]))
    expect shown.int_at("stake") == 40_000 and shown.int_at("looks.1.stake") == 30_000
    expect red.budget() == 60_000

    expect is_conflict(red.try_stake([60_000, 1]), "over_budget")
    expect red.try_stake([60_000]).status() == 201 and red.budget() == 0
    expect red.analyst.put("{red.path}/grant", `{"granted":99999}`).status() == 409
    expect red.analyst.get("{red.path}/experiments").int_at("items.size") == 2
  })
}

test "a plan that makes no sense is refused, and so is anyone but a manager" {
  with_server(() => {
    red = new_crew("red")
    bad_stakes: List<List<Int>> = [[], [0], [500, -1], [600_000, 400_001], List.filled(101, 1)]
    for stakes in bad_stakes { expect red.try_stake(stakes).status() == 400 }

    (path, body) = ("{red.path}/experiments", experiment_json("Banner", looks_json([5, 5])))
    for bad in [body.replace("2000", "1000"), body.replace("1000", "0"), body.replace("5", "0.5")] {
      expect red.manager.post(path, bad).status() == 400
    }

    expect red.pipeline.post(path, body).status() == 403
    expect red.analyst.post(path, body).status() == 403
    expect red.budget() == 100_000
  })
}

// Asks for a team and an experiment with this name. If it's fit, both are made and keep it as it
// is. Otherwise both are refused, and nothing is made or spent.
fn Crew.expect_naming(self, name: Str, is_fit: Bool) {
  lists: List<Text> = ["/teams", "{@path}/experiments"]
  before = lists.map(list => @analyst.get(list).body)
  replies = [
    @analyst.post(lists[0], json.object().put("name", name).put("granted", 1).finish()),
    @post_experiment(name, looks_json([1])),
  ]

  for i, reply in replies {
    if is_fit {
      expect @analyst.get("{lists[i]}/{reply.text_at("id")}").text_at("name") == name
    } else {
      expect is_refused(reply, "bad_request", "name") and @analyst.get(lists[i]).body == before[i]
    }
  }
}

test "a new name can't be blank or have a control character, and any other is kept as it is" {
  with_server(() => {
    red = new_crew("red")
    for name in [" ", "\u{a0}", "a\nb", "a\u{0}b", "\u{1b}[2J"] { red.expect_naming(name, false) }
    expect red.budget() == 100_000
    for name in [" a ", "Größe 🙂"] { red.expect_naming(name, true) }
  })
}

test "a name is taken just when it has more than white space, and no control character" {
  var rng = random.new(each(0..4))
  spaces: List<Text> = [" ", "\u{a0}", "\u{1680}", "\u{2003}", "\u{2028}", "\u{202f}", "\u{3000}"]
  controls: List<Text> = [
    "\u{0}",
    "\t",
    "\n",
    "\r",
    "\u{1f}",
    "\u{7f}",
    "\u{80}",
    "\u{85}",
    "\u{9f}",
  ]
  others: List<Text> = [
    "!",
    "~",
    "\u{a1}",
    "\u{ad}",
    "e\u{301}",
    "\u{200b}",
    "\u{202e}",
    "\u{feff}",
    "🙂",
  ]
  with_server(() => {
    red = new_crew("red")
    for _ in 0..40 {
      parts = List.filled_by(rng.below(4), _ => pick(edit rng, pick(edit rng, [
        spaces,
        spaces,
        controls,
        others,
        others,
      ])))
      is_fit = parts.any(part => others.has(part)) and not parts.any(part => controls.has(part))
      red.expect_naming(parts.join(""), is_fit)
    }
  })
}

test "managers who stake at the same time can't overdraw the budget" {
  with_server(() => {
    red = new_crew("red")
    statuses = simulate(only: [], () => tasks.map_index(3, _ => red.try_stake([40_000]).status()))
    expect statuses.sorted() == [201, 201, 409] and red.budget() == 20_000
  })
}

test "a changed stake costs or returns the difference" {
  with_server(() => {
    red = new_crew("red")
    path = red.stake([10_000, 30_000])
    expect red.restake(path, [5_000]).status() == 200 and red.budget() == 95_000
    expect red.restake(path, [50_000, 50_000]).status() == 200 and red.budget() == 0
    expect red.restake(path, [99_999]).status() == 200 and red.try_stake([1]).status() == 201
    expect is_conflict(red.restake(path, [100_000]), "over_budget")
    expect red.manager.get(path).int_at("stake") == 99_999
  })
}

fn is_over_ceiling(reply: Reply) -> Bool {
  is_refused(reply, "bad_request", "looks")
    and reply.text_at("message") == "looks: can't stake more than 100000 in all"
}

test "an experiment's looks stake at most 10% in all" {
  with_server(() => {
    red = new_crew("red", granted: 2_000_000)
    staked = red.try_stake([40_000, 60_000])
    path = red.path_of(staked)
    expect red.budget() == 1_900_000

    expect is_over_ceiling(red.try_stake([40_000, 60_001]))
    expect is_over_ceiling(red.restake(path, [40_000, 60_001]))
    expect red.manager.get(path).body == staked.body and red.budget() == 1_900_000
  })
}

test "a plan that's over the ceiling is told so, whatever its size and the budget" {
  with_server(() => {
    red = new_crew("red")
    path = red.stake([100_000])
    too_large: List<List<Int>> = [
      [100_001],
      [1_000_001],
      [600_000, 600_000],
      List.filled(100, 1_001),
      List.filled(100, Int.max_value()),
    ]

    for stakes in too_large {
      expect is_over_ceiling(red.try_stake(stakes)) and is_over_ceiling(red.restake(path, stakes))
    }
  })
}

test "a canceled experiment's stake is returned once" {
  with_server(() => {
    red = new_crew("red")
    (path, _) = (red.stake([10_000, 30_000]), red.stake([50_000]))
    for _ in 0..2 {
      expect red.cancel(path).text_at("status") == "canceled" and red.budget() == 50_000
    }

    expect is_conflict(red.restake(path, [5_000]), "canceled")
  })
}

test "each look gets a verdict, and rereading or resending it is free" {
  with_server(() => {
    red = new_crew("red")
    path = red.stake([10_000, 30_000])
    expect red.manager.get("{path}/looks/1").status() == 404

    first = red.report(path, 1, (50, 60))
    expect first.text_at("verdict") == "not_yet" and first.int_at("budget") == 60_000
    expect red.report(path, 1, (50, 60)).body == first.body
    expect red.manager.get("{path}/looks/1").body == first.body
    expect is_conflict(red.report(path, 1, (50, 90)), "already_reported")

    expect red.report(path, 2, (100, 120)).text_at("verdict") == "no_win"
    shown = red.analyst.get(path)
    expect shown.text_at("status") == "inconclusive"
      and shown.text_at("looks.0.verdict") == "not_yet"
    expect red.budget() == 60_000
  })
}

test "a report that's repeated under its key gets the first reply, until the pipeline is dismissed" {
  with_server(() => {
    red = new_crew("red")
    (etl, membership) = appoint(red.analyst, red.path, "etl", "pipeline")
    keyed = Crew { ..red, pipeline: etl.with_header("idempotency-key", "first look") }
    path = red.stake([40_000])
    first = keyed.report(path, 1, (50, 90))
    expect first.int_at("budget") == 80_000

    _ = red.stake([5_000])
    expect keyed.report(path, 1, (50, 90)).body == first.body
    expect red.report(path, 1, (50, 90)).int_at("budget") == 75_000

    expect red.analyst.delete(membership).status() == 204
    expect is_conflict(keyed.report(path, 1, (50, 90)), "already_done")
  })
}

test "the README's example gets the reply that it shows" {
  with_server(() => {
    red = new_crew("red")
    path = red.stake([10_000, 30_000], visitors: 5_000)
    peek = red.report(path, 1, (250, 285), visitors: 5_000)
    expect peek.text_at("verdict") == "not_yet" and peek.int_at("stake") == 10_000

    last = red.report(path, 2, (500, 580), visitors: 10_000)
    expect last.body
      == `{"look":2,"stake":30000,"counts":{"control":{"visitors":10000,"purchases":500},`
        + `"variant":{"visitors":10000,"purchases":580}},"p_value":6709,"verdict":"win",`
        + `"reward":20000,"budget":80000,"next_test":{"visitors":10000,"baseline":50000,`
        + `"stake":40000,"is_affordable":true,"detectable_lift":8400}}`
  })
}

test "results lock the stake" {
  with_server(() => {
    red = new_crew("red")
    path = red.stake([10_000, 30_000])
    _ = red.report(path, 1, (50, 60))
    for refused in [red.restake(path, [10_000, 50_000]), red.cancel(path)] {
      expect is_conflict(refused, "stake_locked")
    }

    expect red.budget() == 60_000
  })
}

test "impossible counts and looks are refused, and leave the stake open" {
  with_server(() => {
    red = new_crew("red")
    (path, body) = (red.stake([10_000]), json.encode(counts((1_000, 50), (2_000, 77))))
    for bad in ["2001", "-1", "7.5"] {
      expect red.pipeline.put("{path}/looks/1", body.replace("77", bad)).status() == 400
    }

    expect red.pipeline.put("{path}/looks/1", body.replace("2000", "1000000001")).status() == 400
    for look in [-1, 0, 2] {
      expect red.pipeline.put("{path}/looks/{look}", body).status() == 404
    }

    expect red.manager.put("{path}/looks/1", body).status() == 403
    expect red.manager.get(path).text_at("status") == "planned"
  })
}

test "when results race a cancellation, only one of them counts" {
  with_server(() => {
    red = new_crew("red")
    path = red.stake([40_000])
    statuses = simulate(only: [], () => tasks.map_index(2, i => {
      if i == 0 { red.cancel(path).status() } else { red.report(path, 1, (50, 50)).status() }
    }))

    expect statuses.sorted() == [200, 409]
    expect red.budget() == if statuses[0] == 200 { 100_000 } else { 60_000 }
  })
}

test "when results race the pipeline's dismissal, they're either refused or saved" {
  with_server(() => {
    red = new_crew("red")
    (etl, membership) = appoint(red.analyst, red.path, "etl", "pipeline")
    (path, leaving) = (red.stake([40_000]), Crew { ..red, pipeline: etl })
    statuses = simulate(only: [], () => tasks.map_index(2, i => {
      reply = if i == 0 {
        leaving.report(path, 1, (50, 90))
      } else {
        red.analyst.delete(membership)
      }

      reply.status()
    }))

    expect statuses[1] == 204
    outcome = (statuses[0], red.manager.get(path).text_at("status"), red.budget())
    expect outcome is (200, "won", 80_000) | (404, "planned", 60_000)
  })
}

test "a discovery is rewarded once, however many report it at the same time" {
  with_server(() => {
    red = new_crew("red")
    path = red.stake([10_000, 10_000, 20_000])
    _ = red.report(path, 1, (50, 50))
    replies = simulate(only: [], () => tasks.map_index(3, _ => red.report(path, 2, (100, 180))))
    for reply in replies {
      expect reply.text_at("verdict") == "win" and reply.int_at("reward") == 20_000
    }

    expect red.manager.get("{path}/looks/1").int_at("reward") == 0
    expect is_conflict(red.report(path, 3, (150, 270)), "already_won")
    expect red.budget() == 80_000
  })
}

// This runs many times, with a crash, a power loss or a disk fault at each write in turn.
test "whatever fails, a verdict is kept, and a retry is neither charged nor rewarded twice" {
  with_server(() => {
    red = new_crew("red")
    path = red.stake([40_000])
    keyed = Crew { ..red, manager: red.manager.with_header("idempotency-key", "second test") }
    (verdict, _) = simulate(() => (red.report(path, 1, (50, 90)), keyed.try_stake([5_000])))
    if verdict.end is :status(200) { expect red.manager.get(path).text_at("status") == "won" }

    expect red.report(path, 1, (50, 90)).text_at("verdict") == "win"
    expect keyed.try_stake([5_000]).status() == 201
    expect red.budget() == 75_000
  })
}
