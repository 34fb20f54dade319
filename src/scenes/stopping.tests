// Stopping an experiment.
import tasks
import server/scenarios { power_loss, start }
import ../main { with_server }
import ./crew { new_crew }
import ./replies { is_conflict }

with scenarios

test "a stopped experiment keeps its results and its stake, and takes no more looks" {
  with_server(() => {
    red = new_crew("red", granted: 2_000_000)
    path = red.stake([5_000, 15_000, 30_000], visitors: 10_000)
    first = red.report(path, 1, (500, 450), visitors: 10_000)
    expect first.text_at("verdict") == "not_yet" and first.int_at("p_value") == 955_025

    stopped = red.stop(path)
    expect stopped.status() == 200 and stopped.text_at("status") == "stopped"
    for _ in 0..2 {
      expect red.manager.get(path).body == stopped.body and red.stop(path).body == stopped.body
      expect is_conflict(red.report(path, 2, (1_000, 1_300), visitors: 20_000), "stopped")
      expect is_conflict(red.report(path, 3, (0, 0), visitors: 10), "stopped")
      expect red.manager.get("{path}/looks/1").body == first.body
      expect red.report(path, 1, (500, 450), visitors: 10_000).body == first.body
      expect is_conflict(red.report(path, 1, (500, 900), visitors: 10_000), "already_reported")
      expect is_conflict(red.cancel(path), "stake_locked")
      expect is_conflict(red.restake(path, [5_000]), "stake_locked")
      expect is_conflict(red.forecast(path), "finished") and red.budget() == 1_950_000
      power_loss()
      start([])
    }
  })
}

test "only a running experiment can be stopped, and only by its team's manager" {
  with_server(() => {
    (red, blue) = (new_crew("red", granted: 2_000_000), new_crew("blue", granted: 2_000_000))
    [planned, won, inconclusive, canceled, running] = [2, 2, 1, 2, 2].map(looks => {
      red.stake(List.filled(looks, 5_000))
    }) else panic("there are five")

    _ = (red.report(won, 1, (50, 90)), red.report(inconclusive, 1, (50, 50)), red.cancel(canceled))
    for path in [planned, won, inconclusive, canceled] {
      expect is_conflict(red.stop(path), "not_running")
    }

    _ = red.report(running, 1, (50, 50))
    for client in [red.pipeline, red.analyst] {
      expect client.post("{running}/stop", "").status() == 403
    }

    expect blue.stop(running).status() == 404
    expect red.manager.get(running).text_at("status") == "running"
  })
}

test "when a winning look races a stop, only one of them counts" {
  with_server(() => {
    red = new_crew("red")
    path = red.stake([10_000, 30_000])
    _ = red.report(path, 1, (50, 50))
    statuses = simulate(only: [], () => tasks.map_index(2, i => {
      if i == 0 { red.stop(path).status() } else { red.report(path, 2, (100, 180)).status() }
    }))

    outcome = (statuses[0], statuses[1], red.manager.get(path).text_at("status"), red.budget())
    expect outcome is (200, 409, "stopped", 60_000) | (409, 200, "won", 80_000)
  })
}
