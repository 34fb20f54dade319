// Removing an analyst, which only whoever starts the service may do. No other module may use the
// permission that it takes, so keep this one small.
import settings
import server/members
import server/rules
import ./state { analyst_role, database }

// Shuts the account out for good. It's disabled and not deleted, so that its name stays taken, and
// it keeps its role, so that a later start can tell it from a typo.
pub fn remove(name: Str) {
  analyst = database.members().by_name(name) else fail not_an_analyst(name)
  if analyst.role < analyst_role { fail not_an_analyst(name) }
  if analyst.disabled { return }

  database.change(rules.no_caller(), (_, tx) => {
    tx.allow_when_full()
    members.disable(edit tx, analyst.id, members.allowed_by_app(), database)
  })
}

fn not_an_analyst(name: Str) -> settings.Invalid {
  settings.invalid("REMOVE_ANALYST", "no analyst is named {name}, so nobody was removed")
}
