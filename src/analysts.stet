// Adding and removing analysts, which only whoever starts the service may do. No other module may
// use the permissions that it takes, so keep this one small.
import settings
import server/account
import server/members
import server/rules
import server/saved_state { Tx }
import ./state { analyst_role, database }

// Removes the analyst named `leaver` and adds the one in ANALYST_NAME, or fails and does neither.
// Either may be missing, or have been done by an earlier start.
pub fn change(leaver: Str?) {
  leaver_id = if leaver is some(name) { some(id_to_remove(name)) } else { none }
  if settings.text("ANALYST_NAME") is some(newcomer) and find_analyst(newcomer) is none {
    add(newcomer, replacing: leaver_id)
  } else {
    // This adds nobody, but logs a hint if there are no accounts or ANALYST_NAME was removed.
    add_from_settings(replacing: none)

    // There's no new analyst's change to be a part of, so the removal needs its own.
    if leaver_id is some(id) { remove(id) }
  }
}

// This still finds an analyst who's been removed.
fn find_analyst(name: Str) -> members.Member? {
  member = try database.members().by_name(name)
  if member.role >= analyst_role { member } else { none }
}

fn id_to_remove(name: Str) -> Text {
  analyst = find_analyst(name) else fail settings.invalid(
    "REMOVE_ANALYST",
    "no analyst is named {name}, so nobody was removed",
  )

  analyst.id
}

fn add(newcomer: Str, replacing: Str?) {
  refuse_taken_name(newcomer)
  refuse_bad_password()
  add_from_settings(replacing)

  // Once there are any accounts, the library returns even if it added nobody. It gives the reason
  // only in a warning that says the server starts, so the usual reasons are refused above.
  if find_analyst(newcomer) is none {
    fail settings.invalid(
      "ANALYST_NAME",
      "{newcomer} couldn't be added, so the service won't start",
    )
  }
}

fn refuse_taken_name(name: Str) {
  if database.members().by_name(name) is not none {
    fail settings.invalid(
      "ANALYST_NAME",
      "someone who isn't an analyst already has the name {name}",
    )
  }
}

// The library checks a password only as it hashes it, and adding an analyst can't be given the
// hash. So this one is dropped.
fn refuse_bad_password() {
  _ = account.hash_env_password("ANALYST_PASSWORD", account.PasswordRules {})
}

// A replacement is one change, so that not even a crash saves half of it.
fn add_from_settings(replacing: Str?) {
  members.add_admin_from_env_with(
    "ANALYST_NAME",
    "ANALYST_PASSWORD",
    database,
    role: analyst_role,
    (draft, _) => if replacing is some(id) { disable(edit draft.tx, id) },
  ) catch failure {
    fail settings.invalid("ANALYST_NAME", "{failure}")
  }
}

// Saves nothing if they've been removed already.
fn remove(id: Str) {
  if database.members().get(id) is some(analyst) and analyst.disabled { return }

  database.change(rules.no_caller(), (_, tx) => {
    tx.allow_when_full()
    disable(edit tx, id)
  })
}

// Shuts the account out for good. It's disabled and not deleted, so that its name stays taken, and
// it keeps its role, so that a later start can tell it from a typo.
fn disable(edit tx: Tx, id: Str) {
  members.disable(edit tx, id, members.allowed_by_app(), database)
}
