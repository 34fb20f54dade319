// The names and values that a query may have.
import json
import random
import server/scenarios { Reply, anonymous }
import ../helpers { pick }
import ../main { with_server }
import ./crew { Crew, looks_json, new_account, new_crew, new_session, usual_rates }
import ./replies { is_conflict, is_refused }

with scenarios

const rates_at_limit = "baseline=900000&lift=100000"
const rates_over_limit = "baseline=900000&lift=100001"

fn item_names(page: Reply) -> List<Text> {
  List.filled_by(page.int_at("items.size"), i => page.text_at("items.{i}.name"))
}

// A route that takes a query, with a good value for each of its names.
data Asking { path: Text, needed: List<Text>, optional: List<Text> }

fn Crew.all_askings(self) -> List<Asking> {
  rates: List<Text> = ["baseline=50000", "lift=5000"]
  lists = ["/teams", "{@path}/members", "{@path}/experiments"].map(path => {
    Asking { path, needed: [], optional: ["limit=1", "from="] }
  })

  lists + [
    Asking {
      path: "{@path}/estimate",
      needed: ["visitors=10000", "baseline=50000"],
      optional: ["stake=4000"],
    },
    Asking {
      path: "{@path}/design",
      needed: rates + ["looks=2"],
      optional: ["power=900000", "stake=4000"],
    },
    Asking { path: "{@stake([5_000])}/forecast", needed: rates, optional: [] },
  ]
}

fn name_in(pair: Str) -> Text { pair.cut('=').0 }

// Any route's name, as it is or with a slip in it.
fn any_query_name(edit rng: random.Rng, askings: [Asking]) -> Text {
  name = name_in(pick(edit rng, askings.flat_map(asking => asking.needed + asking.optional)))
  at = rng.below(name.size)
  (head, tail) = (name[..at], name[at + 1..])
  match rng.below(4) {
    0 => name
    1 => "{head}{tail}"
    2 => "{head}{name[at..at + 1].upper_ascii()}{tail}"
    else => "{name}{pick(edit rng, ["s", "[]", ".x", " ", "&", "=", "%"])}"
  }
}

test "a query name that a route doesn't take is refused" {
  with_server(() => {
    red = new_crew("red", granted: 2_000_000)
    estimate = "{red.path}/estimate?visitors=10000&baseline=50000"
    for (path, name) in [
      ("{red.path}/design?{usual_rates}&looks=3&stak=50000", "stak"),
      ("{estimate}&power=900000", "power"),
      ("{estimate}&Stake=4000&x=1", "Stake"),
      ("{red.stake([5_000])}/forecast?{usual_rates}&stake=3", "stake"),
      ("/teams?limt=1", "limt"),
      ("{red.path}/members?limt=1", "limt"),
      ("{red.path}/experiments?limt=1", "limt"),
    ] {
      expect is_refused(red.manager.get(path), "unknown_name", name)
      expect anonymous().get(path).status() == 401
    }
  })
}

test "a known name may be empty, and a route that takes no query ignores one" {
  with_server(() => {
    red = new_crew("red", granted: 2_000_000)
    estimate = "{red.path}/estimate?visitors=10000&baseline=50000"
    expect red.manager.get("{estimate}&stake=4000").int_at("detectable_lift") == 11_433
    unstaked = red.manager.get("{estimate}&stake=")
    expect unstaked.int_at("stake") == 100_000 and unstaked.int_at("detectable_lift") == 6_853
    expect red.manager.get("{red.path}/members?limit=1&from=").int_at("items.size") == 1
    expect red.manager.get("{red.path}?x=1").status() == 200
  })
}

test "a query is answered just when its route takes every name in it" {
  var rng = random.new(each(0..4))
  with_server(() => {
    red = new_crew("red", granted: 2_000_000)
    askings = red.all_askings()
    for _ in 0..100 {
      asking = pick(edit rng, askings)
      known = (asking.needed + asking.optional).map(pair => name_in(pair))
      var pairs = asking.needed + asking.optional.filter(_ => rng.below(2) == 0)
      for _ in 0..rng.below(3) {
        name = any_query_name(edit rng, askings)
        if known.has(name) { continue }
        pairs.push("{name.percent_encode()}{pick(edit rng, ["=1", "=", "", "=%zz"])}")
      }

      rng.shuffle(edit pairs)
      names = pairs.map(pair => name_in(pair).percent_decode() else panic("it was encoded"))

      // An escaped letter is the same letter, and a stray & isn't a name.
      query = if rng.below(2) == 0 { pairs.join("&") } else { pairs.join("&&").replace("s", "%73") }
      reply = red.manager.get("{asking.path}?{query}")
      if names.first_where(name => not known.has(name)) is some(unknown) {
        expect is_refused(reply, "unknown_name", unknown)
      } else {
        expect reply.status() == 200
      }
    }
  })
}

test "an unknown name is refused in a query just as it is in a body" {
  with_server(() => {
    analyst = new_session("ada")
    for name in ["x", "", "a b", "Größe"] {
      body = json.object().put("name", "Checkout").put("granted", 1).put(name, 1).finish()
      refused = analyst.get("/teams?{name.percent_encode()}=1")
      expect refused.status() == 400 and refused.body == analyst.post("/teams", body).body
    }

    // A body's `field` would have these escaped twice, or cut short.
    for name in ["a\nb\u{1b}[2J", "x".repeat(500)] {
      expect is_refused(analyst.get("/teams?{name.percent_encode()}=1"), "unknown_name", name)
    }
  })
}

test "any known name with an empty value counts as left out" {
  with_server(() => {
    red = new_crew("red", granted: 2_000_000)
    for asking in red.all_askings() {
      for name in (asking.needed + asking.optional).map(pair => name_in(pair)) {
        others = asking.needed.filter(pair => name_in(pair) != name)
        without = red.manager.get("{asking.path}?{others.join("&")}")
        empty = red.manager.get("{asking.path}?{(others + ["{name}="]).join("&")}")
        if others == asking.needed {
          expect empty.status() == 200 and empty.body == without.body
        } else {
          expect is_refused(empty, "bad_request", name) and is_refused(without, "bad_request", name)
        }
      }
    }
  })
}

test "whatever a query's values, a refusal says which of its names to change" {
  var rng = random.new(each(0..4))
  values: List<Text> = ["", "x", "-1", "0", "1", "2", "600000", "999999", "1000000", "1000001"]
  with_server(() => {
    red = new_crew("red", granted: 2_000_000)
    askings = red.all_askings()
    for _ in 0..150 {
      asking = pick(edit rng, askings)
      good = asking.needed + asking.optional
      pairs = good.map(pair => {
        if rng.below(2) == 0 or pair == "from=" { return pair }
        "{name_in(pair)}={pick(edit rng, values)}"
      })

      reply = red.manager.get("{asking.path}?{pairs.join("&")}")
      if reply.status() == 200 { continue }
      field = reply.text_at("field")
      expect is_refused(reply, "bad_request", field) and good.any(pair => name_in(pair) == field)
      expect reply.text_at("message").starts_with("{field}: ")
    }
  })
}

test "a lift that would take the rate past 100% is refused in plain words" {
  with_server(() => {
    red = new_crew("red", granted: 2_000_000)
    path = red.stake([5_000])
    for refused in [red.design("looks=3", rates_over_limit), red.forecast(path, rates_over_limit)] {
      expect is_refused(refused, "bad_request", "lift")
      expect refused.text_at("message")
        == "lift: baseline and lift can't add up to more than 1000000"
    }

    expect red.design("looks=3", rates_at_limit).status() == 200
    expect red.forecast(path, rates_at_limit).status() == 200
  })
}

test "rates are checked before the experiment, or who may see it" {
  with_server(() => {
    red = new_crew("red")
    (path, outsiders) = (red.stake([40_000]), Crew { ..red, manager: new_account("sam") })
    expect red.report(path, 1, (50, 90)).text_at("verdict") == "win"
    expect is_conflict(red.forecast(path, rates_at_limit), "finished")
    expect outsiders.forecast(path, rates_at_limit).status() == 404
    for crew in [red, outsiders] {
      expect is_refused(crew.forecast(path, rates_over_limit), "bad_request", "lift")
      expect is_refused(crew.design("looks=1", rates_over_limit), "bad_request", "lift")
    }
  })
}

test "a page has 50 items, oldest first, unless its limit asks for 1 to 200" {
  with_server(() => {
    red = new_crew("red")
    names = List.filled_by(51, i => "e{i + 1}")
    for name in names {
      expect red.post_experiment(name, looks_json([1])).status() == 201
    }

    list = "{red.path}/experiments"
    first = red.manager.get(list)
    last = red.manager.get("{list}?from={first.text_at("next")}")
    expect item_names(first) == names[..50]
    expect item_names(last) == ["e51"] and last.json_at("next") == "null"
    expect item_names(red.manager.get("{list}?limit=200")) == names
    for limit in [0, 201] {
      expect is_refused(red.manager.get("{list}?limit={limit}"), "bad_request", "limit")
    }
  })
}
