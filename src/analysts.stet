// Checking and removing analysts, which only whoever starts the service may do. No other module may
// use the permission that it takes, so keep this one small.
import settings
import server/account
import server/members
import server/rules
import server/saved_state { Tx }
import ./state { analyst_role, database }

// This stays true once they're removed.
pub fn is_analyst(name: Str) -> Bool {
  database.members().by_name(name) is some(member) and member.role >= analyst_role
}

// Returns the id of the analyst to remove, who may have been removed already.
pub fn find_leaver(name: Str) -> Text {
  analyst = database.members().by_name(name) else fail not_an_analyst(name)
  if analyst.role < analyst_role { fail not_an_analyst(name) }
  analyst.id
}

fn not_an_analyst(name: Str) -> settings.Invalid {
  settings.invalid("REMOVE_ANALYST", "no analyst is named {name}, so nobody was removed")
}

// Fails with the usual reasons why a new analyst can't be added. The library would give them only
// in a warning, which says that the server starts without them.
pub fn check_newcomer(name: Str) {
  if database.members().by_name(name) is not none {
    fail settings.invalid(
      "ANALYST_NAME",
      "someone who isn't an analyst already has the name {name}",
    )
  }

  _ = account.hash_env_password("ANALYST_PASSWORD", account.PasswordRules {})
}

// Does nothing if they've been removed already.
pub fn remove(id: Str) {
  if database.members().get(id) is some(analyst) and analyst.disabled { return }

  database.change(rules.no_caller(), (_, tx) => {
    tx.allow_when_full()
    remove_in(edit tx, id)
  })
}

// Shuts the account out for good. It's disabled and not deleted, so that its name stays taken, and
// it keeps its role, so that a later start can tell it from a typo.
pub fn remove_in(edit tx: Tx, id: Str) {
  members.disable(edit tx, id, members.allowed_by_app(), database)
}
