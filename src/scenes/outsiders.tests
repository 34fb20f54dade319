// What one team's people can do to another's, and can learn of it.
import server/access_test { Customer }
import server/request_search
import server/scenarios { Reply, TestClient }
import server/two_worlds
import ../main { with_server }
import ./crew { Crew, appoint, change_password, log_in, new_account, new_crew }
import ./replies { is_conflict }

with scenarios

// `access_test` and `request_search` find each route by themselves. If one can't make a request
// work, send that route one here.
fn set_up_customer(name: Str) -> Customer {
  var crew = new_crew(name)
  password = "{name}-pipeline password"
  crew.pipeline = crew.pipeline.with_login(change_password(crew.pipeline, password, password))
  (spare, membership) = appoint(crew.analyst, crew.path, "{name}-spare", "manager")
  _ = crew.cancel(crew.stake([5_000]))
  _ = crew.restake(crew.stake([5_000]), [10_000, 30_000])
  won = crew.stake([10_000, 30_000])
  _ = (crew.report(won, 1, (50, 60)), crew.report(won, 2, (100, 180)))
  voided = crew.stake([1_000])
  _ = (crew.report(voided, 1, (50, 90)), crew.void(voided))
  stopped = crew.stake([1_000, 1_000])
  _ = (crew.report(stopped, 1, (50, 60)), crew.stop(stopped))
  _ = (crew.forecast(crew.stake([1_000])), crew.design("looks=2"))
  _ = crew.manager.get("{crew.path}/estimate?visitors=1000&baseline=50000")
  Customer {
    people: [crew.manager, crew.pipeline],
    staff: [crew.analyst],
    staff_only: [
      "POST /teams",
      "PUT /teams/:team/grant",
      "PUT DELETE /teams/:team/members/:member",
      "POST /teams/:team/experiments/:id/void",
    ],
    refused: [
      (crew.pipeline, "POST /teams/:team/experiments"),
      (crew.pipeline, "PUT /teams/:team/experiments/:id/looks"),
      (crew.pipeline, "POST /teams/:team/experiments/:id/cancel"),
      (crew.pipeline, "POST /teams/:team/experiments/:id/stop"),
      (crew.manager, "PUT /teams/:team/experiments/:id/looks/:look"),
    ],
    leavers: [(spare, crew.analyst.new_request("DELETE", membership, ""))],
  }
}

// Every page of a list, one item at a time.
fn pages(client: TestClient, path: Str) -> List<Text> {
  var bodies = List<Text>(), from = ""
  loop {
    page = client.get("{path}?limit=1&from={from}")
    bodies.push(page.body)
    if page.json_at("next") == "null" { return bodies }
    from = page.text_at("next")
  }
}

// All that a crew is told of their own team, and by trying each route on the experiment `id` of the
// team at `other_path`.
fn Crew.all_told(self, other_path: Str, id: Str) -> List<Text> {
  var told = List<Text>()
  for list in ["/teams", "{@path}/members", "{@path}/experiments"] {
    told.append(pages(@manager, list))
  }

  intruders = Crew { ..self, path: other_path }
  var replies: List<Reply> = [
    intruders.try_stake([1]),
    intruders.try_stake([100_000]),
    intruders.try_stake([1_000_000]),
    intruders.design("looks=2"),
    @design("looks=2"),
  ]
  for team in [@path[..], other_path] {
    path = "{team}/experiments/{id}"
    estimate = "{team}/estimate?visitors=1000&baseline=50000"
    for asked in [team, "{team}/members", "{team}/experiments", estimate, path, "{path}/looks/1"] {
      replies.push(@manager.get(asked))
    }

    replies.extend([@forecast(path), @manager.post("{path}/void", "")])
    replies.extend([@restake(path, [1]), @cancel(path), @stop(path), @report(path, 1, (50, 60))])
  }

  told + replies.map(reply => "{reply.status()} {reply.body}")
}

type Deed =
  | restake
  | peek
  | win
  | void
  | cancel
  | stop
  | spend_the_rest
  | get_a_grant
  | get_a_member

fn Crew.carry_out(self, deed: Deed, test_path: Str) -> Reply {
  match deed {
    :restake => @restake(test_path, [10_000, 30_000])
    :peek => @report(test_path, 1, (50, 60))
    :win => @report(test_path, 2, (100, 180))
    :void => @void(test_path)
    :cancel => @cancel(@stake([5_000]))
    :stop => {
      hopeless = @stake([1_000, 1_000])
      _ = @report(hopeless, 1, (50, 30))
      @stop(hopeless)
    }
    :spend_the_rest => @try_stake([@budget()])
    :get_a_grant => @analyst.put("{@path}/grant", `{"granted":2000000}`)
    :get_a_member => appoint(@analyst, @path, "sam", "manager").0.get(test_path)
  }
}

test "an outsider who tries to change a grant or a role gets 403, whether or not the team exists" {
  with_server(() => {
    (red, blue) = (new_crew("red"), new_crew("blue"))
    member = log_in("red-manager").text_at("id")
    [real, made_up] = [red.path[..], "/teams/none"].map(team => {
      replies = [
        blue.manager.put("{team}/grant", `{"granted":900000}`),
        blue.manager.put("{team}/members/{member}", `{"role":"pipeline"}`),
        blue.manager.delete("{team}/members/{member}"),
      ]

      expect replies.all(reply => reply.status() == 403)
      replies.map(reply => reply.body)
    }) else panic("there are two")

    expect real == made_up
  })
}

test "each route keeps teams apart" {
  set_time_limit(5m)
  access_test.run(with_server, set_up_customer)
}

test "no sequence of requests breaks a rule" (seed: request_search.Seed) {
  set_time_limit(5m)
  request_search.run(with_server, seed, set_up_customer)
}

// This finds each route by itself. It tries every combination of the scene's ids and numbers as
// their inputs, and a scene with results in it doesn't finish. The next test has a fuller one.
test "no route tells an outsider that we've staked" {
  set_time_limit(10m)
  two_worlds.run(with_server, worlds => {
    (red, joined) = (new_crew("red"), new_account("sam"))
    sam = joined.with_login(change_password(joined, "sam password", "sam password"))
    staked = worlds.secretly(owner: red.manager, outsiders: [sam], () => red.try_stake([1_000]))
    for action in ["stop", "void"] {
      _ = sam.post("{red.path}/experiments/{staked.text_at("id")}/{action}", "")
    }
  })
}

test "nothing that we do changes another team's lists, pages or refusals" {
  with_server(() => {
    // Their rows are stored on either side of ours.
    (blue, red, green) = (new_crew("blue"), new_crew("red"), new_crew("green"))
    outsiders = [blue, green]
    for crew in outsiders { _ = (crew.stake([5_000]), crew.stake([5_000])) }

    // They can't even tell our team and experiment from ones that don't exist.
    at_first = outsiders.map(crew => crew.all_told("/teams/none", "none"))
    id = red.try_stake([10_000]).text_at("id")
    for deed in Deed.all {
      expect red.carry_out(deed, "{red.path}/experiments/{id}").status() is 200 | 201
      expect outsiders.map(crew => crew.all_told(red.path, id)) == at_first
    }
  })
}

test "someone who was dismissed can't get an old reply by repeating a request" {
  with_server(() => {
    red = new_crew("red")
    (sam, membership) = appoint(red.analyst, red.path, "sam", "manager")
    keyed = Crew { ..red, manager: sam.with_header("idempotency-key", "first test") }
    expect keyed.try_stake([5_000]).contains("red button")

    expect red.analyst.delete(membership).status() == 204
    repeated = keyed.try_stake([5_000])
    expect is_conflict(repeated, "already_done") and not repeated.contains("red button")
    expect red.budget() == 95_000
  })
}
