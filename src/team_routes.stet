// The routes for teams and their budgets.
import error
import json { Json }
import server/http { Created, Reply, Request, Response, SignedIn, Staff }
import server/private_rows { Private }
import server/saved_state { Tx }
import server/verbs { Verbs }
import ./access
import ./budget { Budget, Millionths }
import ./experiment { RewardPercent }
import ./names { NewName }
import ./paging { Listing, PageQuery }
import ./queries
import ./state { database, State, Team }

pub fn add_routes(edit router: http.Router<Text>) {
  router.write("POST /teams", handle_create_team)
  router.read("GET /teams", handle_list_teams)
  router.read("GET /teams/:team", handle_read_team)
  router.write("PUT /teams/:team/grant", handle_grant)
}

pub data TeamView is Json {
  id: Text,
  name: Text,
  granted: Int,
  spent: Int,
  budget: Int,
  reward_percent: Int,
}

pub fn view(id: Str, team: Team) -> TeamView {
  claim result.id == id and result.name == team.name
  claim result.granted == team.budget.granted and result.spent == team.budget.spent
  claim result.budget == result.granted - result.spent and result.budget >= 0
  claim result.reward_percent == team.reward_percent

  TeamView {
    id,
    name: team.name,
    granted: team.budget.granted,
    spent: team.budget.spent,
    budget: team.budget.available(),
    reward_percent: team.reward_percent,
  }
}

data NewTeam is Json { name: NewName, granted: Millionths, reward_percent: RewardPercent = 50 }

fn handle_create_team(analyst: Staff<Text>, request: Request, new: NewTeam) -> Response {
  database.write(request, analyst, (state, tx) => {
    id = tx.new_id()
    team = Team {
      name: new.name,
      budget: Budget { granted: new.granted },
      reward_percent: new.reward_percent,
    }

    state.teams.insert(id, Private(id, team))
    Created(view(id, team)).respond()
  })
}

fn handle_list_teams(
  caller: SignedIn<Text>,
  request: Request,
  query: PageQuery,
) -> Listing<TeamView> {
  queries.refuse_unknown(request, query)
  database.read(request, state => list_teams(state, caller, query))
}

pub fn list_teams(state: State, caller: SignedIn<Text>, query: PageQuery) -> Listing<TeamView> {
  ids = access.visible_teams(state, caller, query.from, query.size())
  Listing { items: ids.items.map(id => read_team(state, caller, id)), next: ids.next }
}

fn handle_read_team(caller: SignedIn<Text>, request: Request, team: Str) -> TeamView {
  database.read(request, state => read_team(state, caller, team))
}

pub fn read_team(state: State, caller: SignedIn<Text>, team: Str) -> TeamView {
  view(team, access.team(state, access.viewer_for(state, caller, team)))
}

data NewGrant is Json { granted: Millionths }

// This sets the total and doesn't add to it, so a request that's sent twice grants once.
fn handle_grant(analyst: Staff<Text>, request: Request, team: Str, new: NewGrant) -> Response {
  database.write(request, analyst, (state, tx) => {
    http.json_of(200, grant(edit state, tx, team, new.granted))
  })
}

pub fn grant(edit state: State, tx: Tx, team: Str, granted: Millionths) -> TeamView {
  var changed = access.team(state, access.writer_for(state, tx, team))
  changed.budget = changed.budget.with_grant(granted)
    else fail error.conflict("The team has already spent more than that.", code: "already_spent")
  state.teams.put(team, Private(team, changed))
  view(team, changed)
}
