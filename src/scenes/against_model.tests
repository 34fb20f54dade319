// Plays drawn requests against both the server and the plain model in model.tests.
import json
import random
import server/scenarios { kill, start }
import ../helpers { pick }
import ../main { with_server }
import ./crew { Crew, new_crew }
import ./model { Ledger, Showing }

with scenarios

// A team on the server, the paths of its experiments, and what the model says of it.
data Modeled { crew: Crew, ledger: Ledger, paths: List<Text> = [] }

// Sends one request, and expects the answer that the model gives. Returns its error code.
fn Modeled.step(edit self, edit rng: random.Rng) -> Text {
  // These are either side of the model's p-values, the ceiling and what the team can afford.
  amounts = [
    293,
    294,
    4_645,
    4_646,
    36_616,
    36_617,
    100_000,
    100_001,
    max(@ledger.budget(), 1),
    @ledger.budget() + 1,
  ]
  stakes = List.filled_by(pick(edit rng, [1, 2, 2, 2]), _ => min(pick(edit rng, amounts), 500_000))
  which = max(@paths.size - 1 - rng.below(2), 0)
  (expected, reply) = match if @paths.is_empty() { 0 } else { rng.below(13) } {
    0 | 1 => (@ledger.stake(stakes), @crew.try_stake(stakes))
    2 => (@ledger.restake(which, stakes), @crew.restake(@paths[which], stakes))
    3 => (@ledger.cancel(which), @crew.cancel(@paths[which]))
    4 => {
      granted =
        max(@ledger.granted - @ledger.budget() + pick(edit rng, [-1, 0, 200_000, 400_000]), 0)
      body = json.object().put("granted", granted).finish()
      (@ledger.grant(granted), @crew.analyst.put("{@crew.path}/grant", body))
    }
    5 => (@ledger.stop(which), @crew.stop(@paths[which]))
    6 => (@ledger.void(which), @crew.void(@paths[which]))
    else => {
      due = min(@ledger.trials[which].seen.size + 1, 2)
      (look, showing) = (pick(edit rng, [1, 2, due, due]), pick(edit rng, Showing.all))
      verdict = @crew.report(@paths[which], look, (50 * look, 10 * showing.percent * look))
      if verdict.status() == 200 {
        expect verdict.body == @crew.manager.get("{@paths[which]}/looks/{look}").body
      }

      (@ledger.report(which, look, showing), verdict)
    }
  }

  expect expected == if reply.status() < 300 { "" } else { reply.text_at("error") }
  if reply.status() == 201 {
    @paths.push("{@crew.path}/experiments/{reply.text_at("id")}")
  }

  expected
}

fn Modeled.expect_all_to_agree(self) {
  listed = @crew.manager.get("{@crew.path}/experiments?limit=200")
  expect listed.int_at("items.size") == @ledger.trials.size
  for i, trial in @ledger.trials {
    shown = @crew.pipeline.get(@paths[i])
    expect shown.body == listed.json_at("items.{i}")
    expect shown.text_at("status") == trial.status() and shown.int_at("stake") == trial.stakes.sum()
    expect shown.int_at("reward") == @ledger.reward(trial)
    expect @crew.manager.get("{@paths[i]}/looks/{trial.seen.size + 1}").status() == 404
    for at, showing in trial.seen {
      look = @crew.manager.get("{@paths[i]}/looks/{at + 1}")
      expect look.text_at("verdict") == trial.verdict(at)
      expect look.int_at("p_value") == showing.p_values[at]
        and look.int_at("stake") == trial.stakes[at]
      expect look.int_at("reward")
        == if trial.verdict(at) == "win" { @ledger.reward(trial) } else { 0 }
      expect look.int_at("budget") == @ledger.budget()
    }
  }
}

// Plays two teams against the model, and returns the error codes that came up.
fn play_against_model(seed: u64, steps: Int) -> Set<Text> {
  var rng = random.new(seed), codes = Set<Text>()
  var teams = [("red", 99), ("blue", 33)].map(((name, reward_percent)) => Modeled {
    crew: new_crew(name, reward_percent: reward_percent),
    ledger: Ledger { granted: 100_000, reward_percent },
  })

  for _ in 0..steps {
    codes.add(teams[rng.below(2)].step(edit rng))
    if rng.below(40) == 0 {
      kill()
      start([])
    }

    for team in teams { expect team.crew.budget() == team.ledger.budget() }
  }

  for team in teams { team.expect_all_to_agree() }
  codes
}

test "the server agrees with a plain model, through restarts" (seed: u8) {
  set_time_limit(5m)
  with_server(() => { _ = play_against_model(u64(seed), 60) })
}

test "a long run against the model meets each of its refusals" {
  with_server(() => {
    expect play_against_model(1, 600).keys().sorted().join(" ").trim()
      == "already_reported already_spent already_won bad_request canceled counts_fell not_found "
        + "not_running not_won out_of_order over_budget stake_locked stopped"
  })
}
