// Voiding a win.
import json
import tasks
import server/scenarios { anonymous, power_loss, start }
import ../helpers { counts }
import ../main { with_server }
import ./crew { Crew, log_in, new_crew }
import ./replies { is_conflict }

with scenarios

// These purchases have a p-value of 6,709 among 10,000 visitors in each arm.
const winning = (500, 580)

// Wins a stake of 40,000 at its only look, and returns the experiment's path.
fn Crew.win(self) -> Text {
  path = @stake([40_000], visitors: 10_000)
  expect @report(path, 1, winning, visitors: 10_000).text_at("verdict") == "win"
  path
}

// The experiment's status and reward, and the team's budget.
fn Crew.standing(self, test_path: Str) -> (Text, Int, Int) {
  shown = @manager.get(test_path)
  (shown.text_at("status"), shown.int_at("reward"), @budget())
}

test "an analyst voids a win, and its reward is taken back once" {
  with_server(() => {
    red = new_crew("red", granted: 200_000)
    path = red.win()
    expect red.standing(path) == ("won", 20_000, 180_000)

    voided = red.void(path)
    expect voided.status() == 200 and voided.text_at("status") == "voided"
    expect voided.int_at("stake") == 40_000 and voided.int_at("reward") == 0
    expect voided.text_at("looks.0.verdict") == "win"
    for _ in 0..2 {
      expect red.manager.get(path).body == voided.body
      expect red.manager.get("{red.path}/experiments").json_at("items.0") == voided.body

      again = red.void(path)
      expect again.status() == 200 and again.body == voided.body
      team = red.manager.get(red.path)
      expect (team.int_at("granted"), team.int_at("spent"), team.int_at("budget"))
        == (200_000, 40_000, 160_000)

      power_loss()
      start([])
    }
  })
}

test "a voided win's look stays on record, and earns nothing when it's sent again" {
  with_server(() => {
    red = new_crew("red", granted: 200_000)
    path = red.win()
    _ = red.void(path)
    for look in [
      red.manager.get("{path}/looks/1"),
      red.report(path, 1, winning, visitors: 10_000),
    ] {
      expect look.json_at("counts") == json.encode(counts((10_000, 500), (10_000, 580)))
      expect look.int_at("p_value") == 6_709 and look.text_at("verdict") == "win"
      expect look.int_at("reward") == 0 and look.int_at("budget") == 160_000
    }

    expect is_conflict(red.report(path, 1, (500, 540), visitors: 10_000), "already_reported")
    expect red.standing(path) == ("voided", 0, 160_000)
  })
}

test "a winning report that's repeated under its key after a void earns nothing" {
  with_server(() => {
    red = new_crew("red")
    keyed = Crew { ..red, pipeline: red.pipeline.with_header("idempotency-key", "first look") }
    path = red.stake([40_000])
    first = keyed.report(path, 1, (50, 90))
    _ = red.void(path)
    expect keyed.report(path, 1, (50, 90)).body == first.body
    expect red.standing(path) == ("voided", 0, 60_000)
  })
}

test "a voided experiment is as finished as a won one" {
  with_server(() => {
    red = new_crew("red", granted: 200_000, reward_percent: 99)
    path = red.stake([10_000, 30_001], visitors: 10_000)
    _ = red.report(path, 1, winning, visitors: 10_000)
    expect red.standing(path) == ("won", 39_600, 199_599)
    expect red.void(path).status() == 200 and red.budget() == 159_999

    expect is_conflict(red.report(path, 2, (1_000, 1_300), visitors: 20_000), "already_won")
    expect is_conflict(red.cancel(path), "stake_locked")
    expect is_conflict(red.restake(path, [5_000]), "stake_locked")
    expect is_conflict(red.stop(path), "not_running")
    expect is_conflict(red.forecast(path), "finished")
    expect red.standing(path) == ("voided", 0, 159_999)
  })
}

test "voiding one win leaves another" {
  with_server(() => {
    red = new_crew("red", granted: 200_000)
    (first, second) = (red.win(), red.win())
    expect red.budget() == 160_000
    expect red.void(first).status() == 200
    expect red.standing(second) == ("won", 20_000, 140_000)
  })
}

test "only a won experiment can be voided" {
  with_server(() => {
    red = new_crew("red", granted: 200_000)
    paths = [2, 2, 2, 1, 2].map(looks => red.stake(List.filled(looks, 5_000)))
    for path in paths[1..4] { _ = red.report(path, 1, (50, 50)) }
    _ = (red.stop(paths[2]), red.cancel(paths[4]))
    for i, status in ["planned", "running", "stopped", "inconclusive", "canceled"] {
      before = red.manager.get(paths[i])
      expect before.text_at("status") == status and is_conflict(red.void(paths[i]), "not_won")
      expect red.manager.get(paths[i]).body == before.body and red.budget() == 165_000
    }

    expect red.void("{red.path}/experiments/none").status() == 404
  })
}

test "only an analyst voids a win, with or without a role in the team" {
  with_server(() => {
    (red, blue) = (new_crew("red", granted: 200_000), new_crew("blue", granted: 200_000))
    path = red.win()
    clients = [red.manager, red.pipeline, blue.manager, anonymous()]
    expect clients.map(client => client.post("{path}/void", "").status()) == [403, 403, 404, 401]
    expect red.void(path.replace(red.path, blue.path)).status() == 404
    expect red.standing(path) == ("won", 20_000, 180_000)

    membership = "{red.path}/members/{log_in("ada").text_at("id")}"
    expect red.analyst.put(membership, `{"role":"manager"}`).status() == 200
    expect red.void(path).status() == 200
    expect red.manager.post("{path}/void", "").status() == 403
  })
}

test "a win whose reward was staked again is voided only once the budget covers it" {
  with_server(() => {
    red = new_crew("red", granted: 200_000)
    path = red.win()
    _ = (red.stake([100_000]), red.stake([60_001]))
    refused = red.void(path)
    expect is_conflict(refused, "over_budget") and refused.contains("Raise its grant")
    expect red.standing(path) == ("won", 20_000, 19_999)

    red.grant(200_001)
    for _ in 0..2 {
      expect red.void(path).status() == 200 and red.standing(path) == ("voided", 0, 0)
    }
  })
}

test "a budget that falls short says whether it was of a stake or of a reward to take back" {
  with_server(() => {
    red = new_crew("red")
    (won, planned) = (red.win(), red.stake([80_000]))
    (staked, voided) = (red.try_stake([1]), red.void(won))
    expect is_conflict(staked, "over_budget") and is_conflict(voided, "over_budget")
    expect staked.text_at("message") == "The team's budget doesn't cover that stake."
    expect voided.text_at("message")
      == "The team's budget doesn't cover the reward to take back. Raise its grant first."
    expect is_conflict(red.void(planned), "not_won")

    expect red.cancel(planned).status() == 200
    expect red.void(won).status() == 200 and red.budget() == 60_000
  })
}

test "a win that earned nothing can be voided on an empty budget" {
  with_server(() => {
    red = new_crew("red")
    (path, _) = (red.stake([1]), red.stake([99_999]))
    _ = red.report(path, 1, (50, 500))
    expect red.standing(path) == ("won", 0, 0)
    expect red.void(path).status() == 200 and red.standing(path) == ("voided", 0, 0)
  })
}

test "a reward is taken back once, however many void it or report it at the same time" {
  with_server(() => {
    red = new_crew("red", granted: 200_000)
    path = red.win()
    statuses = simulate(only: [], () => tasks.map_index(3, i => {
      if i == 0 {
        red.report(path, 1, winning, visitors: 10_000).status()
      } else {
        red.void(path).status()
      }
    }))

    expect statuses == [200, 200, 200] and red.standing(path) == ("voided", 0, 160_000)
  })
}

test "when a void races a stake that needs its reward, only one of them counts" {
  with_server(() => {
    red = new_crew("red")
    path = red.win()
    statuses = simulate(only: [], () => tasks.map_index(2, i => {
      if i == 0 { red.void(path).status() } else { red.try_stake([70_000]).status() }
    }))

    outcome = (statuses[0], statuses[1], red.standing(path))
    expect outcome is (200, 409, ("voided", 0, 60_000)) | (409, 201, ("won", 20_000, 10_000))
  })
}

test "whatever fails, a win and its reward go together, and a retry takes nothing more" {
  with_server(() => {
    red = new_crew("red", granted: 200_000)
    path = red.win()
    reply = simulate(() => red.void(path))
    start([])
    standing = red.standing(path)
    expect standing == ("voided", 0, 160_000)
      or (standing == ("won", 20_000, 180_000) and reply.end is not :status(200))

    expect red.void(path).status() == 200 and red.standing(path) == ("voided", 0, 160_000)
  })
}
