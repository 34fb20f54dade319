// Checks that a win from before voiding keeps its reward until it's voided. The last release
// without voiding wrote before-void/. Its one team was granted 200000, and its one experiment won a
// single look of 10000 visitors at 40000.
import json { Json }
import web
import ./service { enter, on_old_data }

const old_files = embed "before-void/"

const team: Url = "/teams/06647c64c3b63073bb44294b5bf31230"

const won: Url =
  "/teams/06647c64c3b63073bb44294b5bf31230/experiments/06647c64c45a4005243a19e0df47aa50"

data Shown is Json { status: Text, reward: Int }

fn budget(manager: web.Client) -> Int { manager.get_json<json.Tree>(team).at("budget").int() }

fn main() {
  on_old_data(old_files, (manager, _) => {
    if manager.get_json<Shown>(won) != Shown { status: "won", reward: 20_000 } {
      panic("the upgrade changed the win")
    }

    if budget(manager) != 180_000 { panic("the upgrade moved the budget") }

    (analyst, _) = enter("/login", "ada")
    voided = analyst.request("{won}/void", web.Request { method: "POST" }).parse_json<Shown>()
    if voided != Shown { status: "voided", reward: 0 } { panic("it wasn't voided") }
    if budget(manager) != 160_000 { panic("the reward wasn't taken back") }
  })
}
