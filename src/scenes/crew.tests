// The people in a scene, and the requests that they send. A helper that only one subject needs is
// in that subject's file.
import json
import server/scenarios { Reply, TestClient, anonymous, as_user }
import ../helpers { counts }

// ## Accounts

// An account's password is its name and " password", unless a test changes it.
fn send_credentials(path: Str, name: Str, password: Str?) -> Reply {
  secret = password else "{name} password"
  anonymous().post(path, json.object().put("name", name).put("password", secret).finish())
}

pub fn join(name: Str) -> Reply { send_credentials("/join", name, none) }

pub fn log_in(name: Str, password: Str? = none) -> Reply {
  send_credentials("/login", name, password)
}

pub fn new_account(name: Str) -> TestClient { as_user(name).with_login(join(name)) }

pub fn new_session(name: Str) -> TestClient { as_user(name).with_login(log_in(name)) }

pub fn change_password(client: TestClient, from: Str, to: Str) -> Reply {
  client.put("/password", json.object().put("old_password", from).put("new_password", to).finish())
}

// This is 200 for anyone who's signed in.
pub fn token_status(client: TestClient) -> Int { client.get("/teams").status() }

// ## Teams

pub data Crew {
  name: Text,
  path: Text,
  analyst: TestClient,
  manager: TestClient,
  pipeline: TestClient,
}

// Has the analyst ada make a team, with a manager and a pipeline.
pub fn new_crew(name: Str, granted: Int = 100_000, reward_percent: Int = 50) -> Crew {
  analyst = new_session("ada")
  fields = json.object().put("name", name).put("granted", granted)
  team = analyst.post("/teams", fields.put("reward_percent", reward_percent).finish())
  path = "/teams/{team.text_at("id")}"
  (manager, _) = appoint(analyst, path, "{name}-manager", "manager")
  (pipeline, _) = appoint(analyst, path, "{name}-pipeline", "pipeline")
  Crew { name, path, analyst, manager, pipeline }
}

// Signs someone up and gives them a role. Returns their client and their membership's path.
pub fn appoint(analyst: TestClient, team_path: Str, name: Str, role: Str) -> (TestClient, Text) {
  joined = join(name)
  path = "{team_path}/members/{joined.text_at("id")}"
  expect analyst.put(path, json.object().put("role", role).finish()).status() == 200
  (as_user(name).with_login(joined), path)
}

pub fn Crew.budget(self) -> Int { @manager.get(@path).int_at("budget") }

pub fn Crew.grant(self, granted: Int) {
  expect @analyst.put("{@path}/grant", json.object().put("granted", granted).finish()).status()
    == 200
}

// ## Experiments

// A look for each stake. The first is at `visitors` in each arm, and each other comes `step` later,
// or as many again if there's no step.
pub fn looks_json(stakes: [Int], visitors: Int = 1_000, step: Int? = none) -> Text {
  looks = List.filled_by(stakes.size, i => {
    json.object()
      .put("visitors", visitors + i * (step else visitors))
      .put("stake", stakes[i])
      .finish()
  })

  "[{looks.join(",")}]"
}

pub fn experiment_json(name: Str, looks: Str) -> Text {
  "\{\"name\":{json.quote(name)},\"looks\":{looks}}"
}

// For a test that chooses the name, or has the looks as JSON. Others use `try_stake` or `stake`.
pub fn Crew.post_experiment(self, name: Str, looks: Str) -> Reply {
  @manager.post("{@path}/experiments", experiment_json(name, looks))
}

// The path of the experiment that this reply says was made.
pub fn Crew.path_of(self, staked: Reply) -> Text {
  expect staked.status() == 201
  "{@path}/experiments/{staked.text_at("id")}"
}

pub fn Crew.try_stake(self, stakes: [Int], visitors: Int = 1_000, step: Int? = none) -> Reply {
  @post_experiment("{@name} button", looks_json(stakes, visitors, step))
}

// Returns the new experiment's path.
pub fn Crew.stake(self, stakes: [Int], visitors: Int = 1_000, step: Int? = none) -> Text {
  @path_of(@try_stake(stakes, visitors, step))
}

pub fn Crew.restake(self, test_path: Str, stakes: [Int], visitors: Int = 1_000) -> Reply {
  @manager.put("{test_path}/looks", `{"looks":` + looks_json(stakes, visitors) + "}")
}

pub fn Crew.cancel(self, test_path: Str) -> Reply { @manager.post("{test_path}/cancel", "") }

pub fn Crew.stop(self, test_path: Str) -> Reply { @manager.post("{test_path}/stop", "") }

pub fn Crew.void(self, test_path: Str) -> Reply { @analyst.post("{test_path}/void", "") }

// `purchases` are the control's and the variant's. Each arm has `visitors`, or else 1,000 for each
// look so far, as `stake` plans by default.
pub fn Crew.report(
  self,
  test_path: Str,
  look: Int,
  purchases: (Int, Int),
  visitors: Int? = none,
) -> Reply {
  arm = visitors else (1_000 * look)
  seen = counts((arm, purchases.0), (arm, purchases.1))
  @pipeline.put("{test_path}/looks/{look}", json.encode(seen))
}

// ## Forecasts and designs

pub const usual_rates = "baseline=50000&lift=5000"

// Both a forecast and a design refuse each of these.
pub const bad_rates: List<Text> = [
  "",
  "baseline=50000",
  "lift=5000",
  "baseline=50000&lift=",
  "baseline=-1&lift=5000",
  "baseline=50000&lift=-1",
  "baseline=0.05&lift=5000",
  "baseline=50000&lift=950001",
  "baseline=9223372036854775807&lift=9223372036854775807",
]

pub fn Crew.forecast(self, test_path: Str, rates: Str = usual_rates) -> Reply {
  @manager.get("{test_path}/forecast?{rates}")
}

pub fn Crew.design(self, query: Str, rates: Str = usual_rates) -> Reply {
  @manager.get("{@path}/design?{rates}&{query}")
}
