// False Alarm Budget: a service in which product teams pay for experiments out of a budget of
// false-alarm probability. NOTES.md lists what must always hold, and `State.rules` in rules.stet
// enforces that on every change.

import cores
import net
import settings
import system
import server/auth
import server/config
import server/http
import server/members
import server/private_rows
import server/saved_state
import server/store
import ./access
import ./accounts
import ./analysts
import ./design_routes { DesignQuery }
import ./estimate_routes { EstimateQuery }
import ./experiment_routes
import ./forecast_routes { ForecastQuery }
import ./look_routes
import ./member_routes
import ./paging { PageQuery }
import ./privacy
import ./promises
import ./queries { refuse_unknown }
import ./state { analyst_role, database }
import ./team_routes

// A team's rows can be read only for an analyst or for one of its members.
claim never uses private_rows.read_as except [access.admit, state.State.rules]

// Every request goes through `serve`, so its claims cover them all.
claim never uses http.serve except [serve]

// Every list is a page of one team's rows, or of the caller's own teams.
claim never uses store.Iter.page except [access.Viewer.page, access.visible_teams]

// A route makes its reply inside its write. A read after it could be refused, as when the caller
// has just lost their role, and they'd take what was saved for lost.
claim before saved_state.Database.read(_, _, _) inside http.run_route {
  saved_state.Database.write never called
}

// No route reads the data for one of these queries until it has checked the names in it.
claim before saved_state.Database.read(_, _, _) inside http.run_route {
  (if http.has_read<PageQuery> called { refuse_unknown<PageQuery> returned _ })
    and (if http.has_read<EstimateQuery> called { refuse_unknown<EstimateQuery> returned _ })
    and (if http.has_read<DesignQuery> called { refuse_unknown<DesignQuery> returned _ })
    and (if http.has_read<ForecastQuery> called { refuse_unknown<ForecastQuery> returned _ })
}

fn add_routes(edit router: http.Router<Text>) {
  // No GET is added as a write, even as one of several methods, and the compiler checks that any
  // other route saves nothing. So reading a look again is free.
  claim before http.Router.adds(_, route, _) {
    if route.writes {
      route.text.starts_with("POST /")
        or route.text.starts_with("PUT /")
        or route.text.starts_with("PATCH /")
        or route.text.starts_with("DELETE /")
    }
  }

  accounts.add_routes(edit router)
  team_routes.add_routes(edit router)
  member_routes.add_routes(edit router)
  experiment_routes.add_routes(edit router)
  look_routes.add_routes(edit router)
  estimate_routes.add_routes(edit router)
  forecast_routes.add_routes(edit router)
  design_routes.add_routes(edit router)
  router.health("/healthz", () => true)
}

fn sign_in(request: http.SignInRequest) -> auth.SignIn<Text> {
  members.identify_caller(request, database.members())
}

fn serve(host: net.Host, port: net.Port, http_config: http.Config) {
  // No request adds or removes an analyst, not even through a handler in this file.
  claim never uses members.allowed_by_app
  claim never uses members.add_admin_from_env
  claim never uses members.add_admin_from_env_with

  http.serve(
    host,
    port,
    http_config,
    sign_in,
    http.coded_errors,
    add_routes,
    store: database.upkeep(),
  )
}

fn main() {
  system.private_file_modes()  // so that this machine's other users can't read what it saves
  host = settings.host("HOST") else "127.0.0.1"
  port = settings.port("PORT") else 8080
  leaver = settings.text("REMOVE_ANALYST")
  http_config = http.Config { max_body: 65_536, staff_role: analyst_role }

  // Check the settings first, since opening the data may upgrade it, and that can't be undone.
  http_config.validate(host)
  with saved_state.Store = database.open() {
    // The port is taken first, so that a start that can't listen adds and removes nobody.
    config.reserve_port(host, port)
    analysts.change(leaver)
    cores.each(config.core_count(port), _ => serve(host, port, http_config))
  }
}
