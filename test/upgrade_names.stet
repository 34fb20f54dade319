// Checks that a blank name that's already saved stays, and gets in nobody's way. The last release
// that took such names wrote before-names/. Its one team and its one experiment are both named " ".
// The team was granted 1000000, and the experiment plans a single look of 10000 visitors at 40000.
import ./old_data { Experiment, on_old_data, Team }
import ./service { put }

const old_files = embed "before-names/"

const team: Url = "/teams/06647ec74070d0778a6fb291fd7c0cf5"

const planned: Url =
  "/teams/06647ec74070d0778a6fb291fd7c0cf5/experiments/06647ec740d660d430e1d6db96475760"

fn main() {
  on_old_data(old_files, crew => {
    if crew.team(team) != Team { name: " ", budget: 960_000 } {
      panic("the upgrade changed the team")
    }

    if crew.experiment(planned) != Experiment { name: " ", status: "planned", reward: 0 } {
      panic("the upgrade changed the experiment")
    }

    _ = put(crew.analyst, "{team}/grant", `{"granted":2000000}`)
    _ = put(crew.manager, "{planned}/looks", `{"looks":[{"visitors":10000,"stake":30000}]}`)
    counts =
      `{"control":{"visitors":10000,"purchases":500},"variant":{"visitors":10000,"purchases":580}}`
    _ = put(crew.pipeline, "{planned}/looks/1", counts)
    if crew.experiment(planned) != Experiment { name: " ", status: "won", reward: 15_000 } {
      panic("the look wasn't taken")
    }

    if crew.team(team) != Team { name: " ", budget: 1_985_000 } {
      panic("the grant, the new stake or the reward is missing")
    }
  })
}
