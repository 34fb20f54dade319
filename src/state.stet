// The stored data. rules.stet has the rules that every change to it follows.
part rules

import server/private_rows { Private }
import server/saved_state { Tx }
import server/store
import ./budget { Budget }
import ./experiment { Experiment, RewardPercent }
import ./names { is_legible, Name }
import ./plans { max_stake }

// The account role of analysts, who oversee every team. Everyone else has role 0.
pub const analyst_role = 1

pub data Team { name: Name, budget: Budget, reward_percent: RewardPercent }

// A member has one role in a team at a time, so only an analyst can let whoever staked on a test
// report its results.
pub type Role = manager | pipeline

pub data RoleIndexes { member: store.Index<Text> }

pub RoleIndexes is store.Indexes<(Text, Text), Role> {
  fn add_keys(edit self, key: (Text, Text), _role: Role) { @member.add(key.1) }
}

// The owner of each `Private` row is the id of its team.
pub type State {
  pub teams: store.Table<Text, Private<Team>> = store.Table(),
  // By team and member.
  pub roles: store.Table<(Text, Text), Role, store.InMemory, RoleIndexes> = store.Table(),
  // By team and id.
  pub experiments: store.Table<(Text, Text), Private<Experiment>> = store.Table(),
}

pub State is store.Tables

pub const database = saved_state.Database<State>.new()

// The rules look at every team's rows. Nothing else may call this, as a claim in main.stet says.
fn open<T>(stored: Private<T>) -> read T {
  claim never panics

  stored.read(private_rows.read_as(stored.owner)) else panic("an owner can read their own row")
}

// Claims read the tables through these. They're never run, so they can't show anyone a row.
pub spec fn State.team(self, id: Str) -> Team? { open(try @teams.row(id)) }

pub spec fn State.experiment(self, team: Str, id: Str) -> Experiment? {
  open(try @experiments.row((team, id)))
}
