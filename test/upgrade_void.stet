// Checks that a win from before voiding keeps its reward until it's voided. The last release
// without voiding wrote before-void/. Its one team was granted 200000, and its one experiment won a
// single look of 10000 visitors at 40000.
import ./old_data { Experiment, on_old_data }
import ./service { post }

const old_files = embed "before-void/"

const team: Url = "/teams/06647c64c3b63073bb44294b5bf31230"

const won: Url =
  "/teams/06647c64c3b63073bb44294b5bf31230/experiments/06647c64c45a4005243a19e0df47aa50"

fn main() {
  on_old_data(old_files, crew => {
    saved = crew.experiment(won)
    if saved.status != "won" or saved.reward != 20_000 { panic("the upgrade changed the win") }
    if crew.team(team).budget != 180_000 { panic("the upgrade moved the budget") }

    voided = post(crew.analyst, "{won}/void").parse_json<Experiment>()
    if voided != Experiment { ..saved, status: "voided", reward: 0 } { panic("it wasn't voided") }
    if crew.team(team).budget != 160_000 { panic("the reward wasn't taken back") }
  })
}
