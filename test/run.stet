// Runs the largest experiment, forecast, design and password that the limits allow through the
// built server, on real sockets and files, and checks that what's saved survives a kill.
import exec
import json { Json }
import web
import ./service { enter, password, post, put, start, stop }

data Made is Json { id: Text }
data Verdict is Json { verdict: Text, p_value: Int, reward: Int, budget: Int }

const billion = 1_000_000_000

fn appoint(analyst: web.Client, team: Str, role: Str) -> web.Client {
  (client, id) = enter("/join", role)
  _ = put(analyst, "/teams/{team}/members/{id}", json.object().put("role", role).finish())
  client
}

// A hundred looks, the last of them at a billion visitors, which stake 100,000 in all.
fn largest_experiment() -> Text {
  looks = List.filled_by(100, i => {
    json.object().put("visitors", billion - 99 + i).put("stake", 1_000).finish()
  })

  "\{\"name\":\"{"é".repeat(200)}\",\"looks\":[{looks.join(",")}]}"
}

// Half of the visitors buy, which makes a p-value take the longest.
fn counts(lead: Int) -> Text {
  json
    .object()
    .object("control", json.object().put("visitors", billion).put("purchases", billion / 2))
    .object("variant", json.object().put("visitors", billion).put("purchases", billion / 2 + lead))
    .finish()
}

// Returns the `chance` of a forecast or a design, which has to come within a second.
fn chance_in_time(client: web.Client, path: Url) -> Int {
  began = Clock.monotonic()
  chance = client.get_json<json.Tree>(path).at("chance").int()
  if Clock.monotonic() - began > 1s { panic("an answer took over a second") }
  chance
}

fn main() {
  var server = start()
  (analyst, _) = enter("/login", "ada")
  team = analyst.post_json<Made>("/teams", `{"name":"Checkout","granted":1000000000000}`).id
  (manager, pipeline) = (appoint(analyst, team, "manager"), appoint(analyst, team, "pipeline"))
  id = manager.post_json<Made>("/teams/{team}/experiments", largest_experiment()).id
  forecast: Url = "/teams/{team}/experiments/{id}/forecast?baseline=500000&lift=100"
  if chance_in_time(manager, forecast) < 900_000 { panic("a likely win wasn't forecast") }

  // The first needs nearly a billion visitors, and the second is the slowest that's been found.
  for (baseline, lift) in [(500_000, 80), (100, 10)] {
    design: Url = "/teams/{team}/design?baseline={baseline}&lift={lift}&looks=100"
    if chance_in_time(manager, design) < 800_000 { panic("a design falls short of its power") }
  }

  for look in 1..100 {
    early = put(pipeline, "/teams/{team}/experiments/{id}/looks/{look}", counts(50_000))
    if early.parse_json<Verdict>().verdict != "not_yet" { panic("an early look won") }

    // Each look that's left needs no new visitors, so it takes a whole p-value.
    if look == 1 and chance_in_time(manager, forecast) != 0 { panic("a sure loss was given hope") }
  }

  _ = put(pipeline, "/teams/{team}/experiments/{id}/looks/100", counts(200_000))
  longest = "a1b2c3d4".repeat(512)
  change = json.object().put("old_password", password).put("new_password", longest).finish()
  _ = put(pipeline, "/password", change)
  _ = exec.stop(server, :kill, 0s)
  server = start()
  if pipeline.send("/teams", web.Request {}).status() != some(401) { panic("an old token works") }
  _ = enter("/login", "pipeline", longest)

  last = manager.get_json<Verdict>("/teams/{team}/experiments/{id}/looks/100")
  if last != Verdict { verdict: "win", p_value: 0, reward: 50_000, budget: 999_999_950_000 } {
    panic("the win is wrong or lost")
  }

  _ = post(analyst, "/teams/{team}/experiments/{id}/void")
  voided = manager.get_json<Verdict>("/teams/{team}/experiments/{id}/looks/100")
  if voided != Verdict { ..last, reward: 0, budget: 999_999_900_000 } {
    panic("voiding didn't take back just the reward")
  }

  stop(server)
}
