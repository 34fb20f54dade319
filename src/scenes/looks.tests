// Reporting a look, and its verdict and reward.
import json
import tasks
import server/scenarios
import ../helpers { counts }
import ../main { with_server }
import ./crew { Crew, appoint, new_crew }
import ./replies { is_conflict }

with scenarios

test "each look gets a verdict, and rereading or resending it is free" {
  with_server(() => {
    red = new_crew("red")
    path = red.stake([10_000, 30_000])
    expect red.manager.get("{path}/looks/1").status() == 404

    first = red.report(path, 1, (50, 60))
    expect first.text_at("verdict") == "not_yet" and first.int_at("budget") == 60_000
    expect red.report(path, 1, (50, 60)).body == first.body
    expect red.manager.get("{path}/looks/1").body == first.body
    expect is_conflict(red.report(path, 1, (50, 90)), "already_reported")

    expect red.report(path, 2, (100, 120)).text_at("verdict") == "no_win"
    shown = red.analyst.get(path)
    expect shown.text_at("status") == "inconclusive"
      and shown.text_at("looks.0.verdict") == "not_yet"
    expect red.budget() == 60_000
  })
}

test "a report that's repeated under its key gets the first reply, until the pipeline is dismissed" {
  with_server(() => {
    red = new_crew("red")
    (etl, membership) = appoint(red.analyst, red.path, "etl", "pipeline")
    keyed = Crew { ..red, pipeline: etl.with_header("idempotency-key", "first look") }
    path = red.stake([40_000])
    first = keyed.report(path, 1, (50, 90))
    expect first.int_at("budget") == 80_000

    _ = red.stake([5_000])
    expect keyed.report(path, 1, (50, 90)).body == first.body
    expect red.report(path, 1, (50, 90)).int_at("budget") == 75_000

    expect red.analyst.delete(membership).status() == 204
    expect is_conflict(keyed.report(path, 1, (50, 90)), "already_done")
  })
}

test "results lock the stake" {
  with_server(() => {
    red = new_crew("red")
    path = red.stake([10_000, 30_000])
    _ = red.report(path, 1, (50, 60))
    for refused in [red.restake(path, [10_000, 50_000]), red.cancel(path)] {
      expect is_conflict(refused, "stake_locked")
    }

    expect red.budget() == 60_000
  })
}

test "impossible counts and looks are refused, and leave the stake open" {
  with_server(() => {
    red = new_crew("red")
    (path, body) = (red.stake([10_000]), json.encode(counts((1_000, 50), (2_000, 77))))
    for bad in ["2001", "-1", "7.5"] {
      expect red.pipeline.put("{path}/looks/1", body.replace("77", bad)).status() == 400
    }

    expect red.pipeline.put("{path}/looks/1", body.replace("2000", "1000000001")).status() == 400
    for look in [-1, 0, 2] {
      expect red.pipeline.put("{path}/looks/{look}", body).status() == 404
    }

    expect red.manager.put("{path}/looks/1", body).status() == 403
    expect red.manager.get(path).text_at("status") == "planned"
  })
}

test "when results race a cancellation, only one of them counts" {
  with_server(() => {
    red = new_crew("red")
    path = red.stake([40_000])
    statuses = simulate(only: [], () => tasks.map_index(2, i => {
      if i == 0 { red.cancel(path).status() } else { red.report(path, 1, (50, 50)).status() }
    }))

    expect statuses.sorted() == [200, 409]
    expect red.budget() == if statuses[0] == 200 { 100_000 } else { 60_000 }
  })
}

test "when results race the pipeline's dismissal, they're either refused or saved" {
  with_server(() => {
    red = new_crew("red")
    (etl, membership) = appoint(red.analyst, red.path, "etl", "pipeline")
    (path, leaving) = (red.stake([40_000]), Crew { ..red, pipeline: etl })
    statuses = simulate(only: [], () => tasks.map_index(2, i => {
      reply = if i == 0 {
        leaving.report(path, 1, (50, 90))
      } else {
        red.analyst.delete(membership)
      }

      reply.status()
    }))

    expect statuses[1] == 204
    outcome = (statuses[0], red.manager.get(path).text_at("status"), red.budget())
    expect outcome is (200, "won", 80_000) | (404, "planned", 60_000)
  })
}

test "a discovery is rewarded once, however many report it at the same time" {
  with_server(() => {
    red = new_crew("red")
    path = red.stake([10_000, 10_000, 20_000])
    _ = red.report(path, 1, (50, 50))
    replies = simulate(only: [], () => tasks.map_index(3, _ => red.report(path, 2, (100, 180))))
    for reply in replies {
      expect reply.text_at("verdict") == "win" and reply.int_at("reward") == 20_000
    }

    expect red.manager.get("{path}/looks/1").int_at("reward") == 0
    expect is_conflict(red.report(path, 3, (150, 270)), "already_won")
    expect red.budget() == 80_000
  })
}

// This runs many times, with a crash, a power loss or a disk fault at each write in turn.
test "whatever fails, a verdict is kept, and a retry is neither charged nor rewarded twice" {
  with_server(() => {
    red = new_crew("red")
    path = red.stake([40_000])
    keyed = Crew { ..red, manager: red.manager.with_header("idempotency-key", "second test") }
    (verdict, _) = simulate(() => (red.report(path, 1, (50, 90)), keyed.try_stake([5_000])))
    if verdict.end is :status(200) { expect red.manager.get(path).text_at("status") == "won" }

    expect red.report(path, 1, (50, 90)).text_at("verdict") == "win"
    expect keyed.try_stake([5_000]).status() == 201
    expect red.budget() == 75_000
  })
}
