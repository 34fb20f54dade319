// Checks that a stake from before the ceiling keeps its terms. The last release without a ceiling
// wrote before-ceiling/. Its team was granted 2000000, and its experiment has a single look of
// 10000 visitors at 500000.
import json
import web
import ./old_data { on_old_data }
import ./service { post, put }

const old_files = embed "before-ceiling/"

const team: Url = "/teams/06647b4a481568484dc7ec48b1280a35"

const bought: Url =
  "/teams/06647b4a481568484dc7ec48b1280a35/experiments/06647b4a4af7b015ebf23ff4ea2c3525"

// Returns the reply's status.
fn restake(manager: web.Client, stake: Int) -> u16? {
  body = "\{\"looks\":[\{\"visitors\":10000,\"stake\":{stake}}]}"
  manager.send("{bought}/looks", web.Request {
    method: "PUT",
    body: :bytes("application/json", body),
  }).status()
}

fn main() {
  on_old_data(old_files, crew => {
    // With no lift, the variant wins that stake whenever it's far enough ahead: nearly half the
    // time.
    forecast = crew.pipeline.get_json<json.Tree>("{bought}/forecast?baseline=50000&lift=0")
    if forecast.at("chance").int() is not 480_000..=500_000 {
      panic("the forecast isn't for the stake that was bought")
    }

    counts =
      `{"control":{"visitors":10000,"purchases":500},"variant":{"visitors":10000,"purchases":502}}`
    expected = `{"look":1,"stake":500000,"counts":`
      + counts
      + `,"p_value":487072,"verdict":"win","reward":250000,"budget":1750000,`
      + `"next_test":{"visitors":10000,"baseline":50000,"stake":100000,"is_affordable":true,`
      + `"detectable_lift":6853}}`
    if put(crew.pipeline, "{bought}/looks/1", counts).full_body() != expected.bytes {
      panic("the look wasn't judged and rewarded as it was bought")
    }
  })

  on_old_data(old_files, crew => {
    for stake in [400_000, 500_000] {
      if restake(crew.manager, stake) != some(400) or crew.team(team).budget != 1_500_000 {
        panic("a change to a stake over the ceiling wasn't refused")
      }
    }

    if restake(crew.manager, 100_000) != some(200) or crew.team(team).budget != 1_900_000 {
      panic("a change to a stake within the ceiling didn't return the difference")
    }
  })

  on_old_data(old_files, crew => {
    _ = post(crew.manager, "{bought}/cancel")
    if crew.team(team).budget != 2_000_000 { panic("canceling didn't return the whole stake") }
  })
}
