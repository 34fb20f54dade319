// The routes that say who a team's managers and pipelines are.
import error
import json { Json }
import server/http { Request, Response, SignedIn, Staff }
import server/store
import server/verbs { Verbs }
import ./access
import ./paging { Listing, PageQuery }
import ./queries
import ./state { database, Role, State }

pub fn add_routes(edit router: http.Router<Text>) {
  router.read("GET /teams/:team/members", handle_list_members)
  router.write("PUT /teams/:team/members/:member", handle_appoint)
  router.write("DELETE /teams/:team/members/:member", handle_dismiss)
}

data MemberView is Json { id: Text, name: Text, role: Role }

fn handle_list_members(
  caller: SignedIn<Text>,
  request: Request,
  team: Str,
  query: PageQuery,
) -> Listing<MemberView> {
  queries.refuse_unknown(request, query)
  page = database.read(request, state => list_members(state, caller, team, query))
  accounts = database.members()
  items = page.items.map(((id, role)) => {
    account = accounts.get(id) else panic("accounts are never removed")
    MemberView { id, name: account.name, role }
  })

  Listing { items, next: page.next }
}

// Each item is a member's id and their role.
pub fn list_members(
  state: State,
  caller: SignedIn<Text>,
  team: Str,
  query: PageQuery,
) -> store.Page<(Text, Role)> {
  viewer = access.viewer_for(state, caller, team)
  rows = state.roles.all().under(viewer.team_id())
  viewer.page(rows, query, ((_, id), role) => (id, role))
}

data Appointment is Json { role: Role }

// A member is named by their account's id, since anyone may sign up under any free name.
fn handle_appoint(
  analyst: Staff<Text>,
  request: Request,
  team: Str,
  member: Str,
  appointment: Appointment,
) -> Response {
  database.write(request, analyst, (state, tx) => {
    viewer = access.writer_for(state, tx, team)
    name = copy error.found(tx.members.get(member)).name
    state.roles.put((viewer.team_id(), member), appointment.role)
    http.json_of(200, MemberView { id: member, name, role: appointment.role })
  })
}

fn handle_dismiss(analyst: Staff<Text>, request: Request, team: Str, member: Str) -> Response {
  database.write(request, analyst, (state, tx) => {
    viewer = access.writer_for(state, tx, team)
    if not state.roles.has((viewer.team_id(), member)) { fail error.not_found() }
    state.roles.remove((viewer.team_id(), member))
    tx.withhold_stored_responses(member)
    http.empty(204)
  })
}
