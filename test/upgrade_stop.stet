// Checks that an experiment from before stopping can be forecast and stopped. The last release
// without those wrote before-stop/. Its one experiment has looks of 10000 visitors at 5000, 20000
// at 15000 and 30000 at 30000. At the first, the control had 500 purchases and the variant 550.
import json { Json }
import ./old_data { Experiment, on_old_data }
import ./service { post }

const old_files = embed "before-stop/"

const team: Url = "/teams/06647bc19432f0f1a163fd8337061f86"

const running: Url =
  "/teams/06647bc19432f0f1a163fd8337061f86/experiments/06647bc1947d28f214a5721fa83273d1"

data LookChance { look: Int, chance: Int }
data Forecast is Json { looks: List<LookChance> }

fn LookChance.is_about(self, look: Int, chance: Int) -> Bool {
  @look == look and (@chance - chance).abs() <= 10_000
}

fn main() {
  on_old_data(old_files, crew => {
    if crew.experiment(running).status != "running" { panic("it isn't running") }

    looks = crew.manager.get_json<Forecast>("{running}/forecast?baseline=50000&lift=5000").looks
    if looks.size != 2 or not looks[0].is_about(2, 529_000) or not looks[1].is_about(3, 335_000) {
      panic("the forecast doesn't start from the old look")
    }

    stopped = post(crew.manager, "{running}/stop").parse_json<Experiment>()
    if stopped.status != "stopped" { panic("it wasn't stopped") }
    if crew.team(team).budget != 1_950_000 { panic("stopping moved the budget") }
  })
}
