// Who may do what. Handlers look inside a team's rows only through these functions.
import error
import server/http { SignedIn }
import server/private_rows { Private, Reader }
import server/saved_state { Tx }
import server/store
import ./experiment { Experiment }
import ./paging { PageQuery }
import ./state { analyst_role, Role, State, Team }

// Someone who may see one team: an analyst, or a member who has a role in it.
pub check Viewer { reader: Reader, role: Role? }

// Another team gets 404, as if it didn't exist.
fn admit(state: State, user: Str, rank: Int, team: Str) -> Viewer {
  claim if succeeds {
    result.reader.owner == team and (rank >= analyst_role or state.roles.has((team, user)))
  }

  role = state.roles.get((team, user))
  if not state.teams.has(team) or (role is none and rank < analyst_role) { fail error.not_found() }
  Viewer { reader: private_rows.read_as(team), role }
}

pub fn viewer_for(state: State, caller: SignedIn<Text>, team: Str) -> Viewer {
  admit(state, caller.id, caller.role, team)
}

// Use this inside a change, so that the proofs of the rules know who it's for.
pub fn writer_for(state: State, tx: Tx, team: Str) -> Viewer {
  admit(state, tx.user_id, tx.role, team)
}

// For a write that takes a role in the team, which even an analyst has to have.
pub fn member_for(state: State, tx: Tx, team: Str, role: Role) -> Viewer {
  viewer = writer_for(state, tx, team)
  if viewer.role != some(role) {
    fail error.forbidden("Only the team's {role} may do that.", code: "wrong_role")
  }

  viewer
}

// For an analyst's write whose refusal has to tell a member, with 403, from an outsider, with 404.
pub fn analyst_for(state: State, tx: Tx, team: Str) -> Viewer {
  viewer = writer_for(state, tx, team)
  if tx.role < analyst_role {
    fail error.forbidden("Only an analyst may do that.", code: "wrong_role")
  }

  viewer
}

pub fn Viewer.team_id(self) -> Str { @reader.owner }

pub fn Viewer.open<T>(self, stored: Private<T>) -> read T {
  stored.read(@reader) else panic("a row is kept under the id of its own team")
}

// A row's key isn't private, and a page's `next` shows one. So each caller has to prove that `rows`
// has none of another team's, not even to skip.
pub fn Viewer.page<V: Copy + Owned, Item: Owned>(
  self,
  take rows: store.Iter<(Text, Text), V>,
  query: PageQuery,
  to_item: fn((Text, Text), V) -> Item,
) -> store.Page<Item> {
  proved require every key: (Text, Text) {
    rows.plan.rows.get(key) is none or key.0 == @reader.owner
  }

  rows.page(query.from, query.size(), (key, row) => to_item(key, row))
}

pub fn team(state: State, viewer: Viewer) -> Team {
  viewer.open(error.found(state.teams.get(viewer.team_id())))
}

pub fn experiment(state: State, viewer: Viewer, id: Str) -> Experiment {
  viewer.open(error.found(state.experiments.get((viewer.team_id(), id))))
}

// One page of the ids of the teams that the caller may see.
pub fn visible_teams(
  state: State,
  caller: SignedIn<Text>,
  cursor: Str,
  limit: Int,
) -> store.Page<Text> {
  if caller.role >= analyst_role { return state.teams.all().page(cursor, limit, (id, _) => id) }
  state.roles.all_with_key(it => it.member, caller.id).page(cursor, limit, ((id, _), _) => id)
}
