// The stored data, and the rules that every change to it follows.
import server/private_rows { Private }
import server/saved_state { Tx }
import server/store
import ./budget { Budget }

// The account role of analysts, who oversee every team. Everyone else has role 0.
pub const analyst_role = 1

pub type Name = Text where 1 <= it.char_count() <= 200, "must have 1 to 200 characters"

pub data Team { name: Name, budget: Budget }

// A member has one role in a team, so whoever stakes on a test can't also report its results.
pub type Role = manager | pipeline

pub data RoleIndexes { member: store.Index<Text> }

pub RoleIndexes is store.Indexes<(Text, Text), Role> {
  fn add_keys(edit self, key: (Text, Text), _role: Role) { @member.add(key.1) }
}

// The owner of each `Private` row is the id of its team.
pub type State {
  pub teams: store.Table<Text, Private<Team>> = store.Table(),
  // By team and member.
  pub roles: store.Table<(Text, Text), Role, store.InMemory, RoleIndexes> = store.Table(),
}

pub State is store.Tables

pub const database = saved_state.Database<State>.new()

pub State is saved_state.Stored {
  keeps_members = true

  // This runs after every change, whichever route made it. If a rule is broken, nothing is saved.
  fn rules(before: State, after: State, edit tx: Tx) {
    State { teams, roles } = after  // A new table won't compile until it's listed here.
    is_analyst = tx.role >= analyst_role

    by_analyst = teams.all_changes(before.teams, (_, _, _) => is_analyst)
    tx.guard_rule("only an analyst grants budget", by_analyst)

    appointed = roles.all_changes(before.roles, (_, _, _) => is_analyst)
    tx.guard_rule("only an analyst gives or takes a role", appointed)
  }
}
