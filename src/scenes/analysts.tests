// Adding and removing analysts, as the service starts.
import random
import server/scenarios {
  HostProcess, TestClient, as_user, close, listen_at, power_loss, run_command, send_sigterm,
  set_disk_fault, start, start_command,
}
import ../helpers { pick }
import ../main { with_server }
import ./crew {
  Crew, appoint, change_password, join, log_in, new_account, new_crew, new_session, token_status,
}

with scenarios

fn is_shut_out(client: TestClient, name: Str) -> Bool {
  token_status(client) == 401 and log_in(name).status() == 403
}

fn makes_team(client: TestClient) -> Int {
  client.post("/teams", `{"name":"Checkout","granted":1000000}`).status()
}

// Unlike `start`, this doesn't expect the server to serve. An empty setting counts as not set.
fn launch(leaver: Str, name: Str, password: Str) -> HostProcess {
  start_command("REMOVE_ANALYST='{leaver}' ANALYST_NAME='{name}' ANALYST_PASSWORD='{password}'")
}

type Rank = nobody | member | analyst | removed

// What the account with this name is, going by what it can do. Every test password is tried.
fn rank_of(name: Str) -> Rank {
  for password in ["{name} password", "another password", "short", "password123"] {
    login = log_in(name, password)
    if login.status() == 403 { return :removed }
    if login.status() == 200 {
      return if makes_team(as_user(name).with_login(login)) == 201 { :analyst } else { :member }
    }
  }

  :nobody
}

// Returns each name's rank after a start with these settings, or none if it should be refused.
fn ranks_after(before: Map<Text, Rank>, leaver: Str, name: Str, password: Str) -> Map<Text, Rank>? {
  var after = copy before
  if leaver != "" {
    if before.get(leaver.lower_ascii()) is not some(:analyst | :removed) { return none }
    after[leaver.lower_ascii()] = :removed
  }

  match before.get(name.lower_ascii()) {
    some(:analyst | :removed) => {}
    some(:nobody) if password == "another password" => after[name.lower_ascii()] = :analyst
    none if name == "" => {}
    else => return none
  }

  after
}

test "one start can replace an analyst, whose teams, grants and roles stay" {
  with_server(() => {
    red = new_crew("red")
    paths = [red.path, "{red.path}/members"]
    before = paths.map(path => red.analyst.get(path).body)

    start(["REMOVE_ANALYST=ada", "ANALYST_NAME=bea", "ANALYST_PASSWORD=bea password"])
    expect is_shut_out(red.analyst, "ada") and join("ada").status() == 409
    expect change_password(red.analyst, "ada password", "a fresh secret").status() == 401

    bea = new_session("bea")
    expect paths.map(path => bea.get(path).body) == before
    Crew { ..red, analyst: bea }.grant(150_000)
    expect red.budget() == 150_000
  })
}

test "the last analyst may be removed, and no later start brings them back" {
  with_server(() => {
    red = new_crew("red")
    starts: List<List<Text>> = [
      ["REMOVE_ANALYST=ada"],
      ["REMOVE_ANALYST=ada"],
      ["REMOVE_ANALYST=", "ANALYST_NAME=ada"],
      ["ANALYST_NAME=ADA"],
      ["ANALYST_NAME=ada", "ANALYST_PASSWORD=a fresh secret"],
    ]

    for variables in starts {
      power_loss()
      start(variables)
      expect is_shut_out(red.analyst, "ada") and log_in("ada", "a fresh secret").status() == 401
      expect red.budget() == 100_000
    }
  })
}

test "a removed analyst loses a role of their own too, and is still listed in it" {
  with_server(() => {
    red = new_crew("red")
    membership = "{red.path}/members/{log_in("ada").text_at("id")}"
    expect red.analyst.put(membership, `{"role":"manager"}`).status() == 200

    start(["REMOVE_ANALYST=ada"])
    expect Crew { ..red, manager: red.analyst }.try_stake([5_000]).status() == 401
    expect red.manager.get("{red.path}/members").int_at("items.size") == 3
  })
}

test "a start fails, and changes nothing, if the name to remove isn't an analyst's" {
  with_server(() => {
    red = new_crew("red")
    (manager, _) = appoint(red.analyst, red.path, "max", "manager")
    send_sigterm()
    for name in ["max", "nobody", "bea"] {
      ended = run_command("ANALYST_NAME=bea REMOVE_ANALYST={name}")
      expect ended.exit_code == 2 and ended.stderr.contains("REMOVE_ANALYST: no analyst is named")
    }

    start([])
    expect token_status(manager) == 200 and token_status(red.analyst) == 200
    expect join("bea").status() == 200
  })
}

test "a start that can neither remove nor add an analyst speaks of the removal" {
  with_server(() => {
    _ = join("sam")
    send_sigterm()
    ended = run_command("REMOVE_ANALYST=nobody ANALYST_NAME=sam")
    expect ended.exit_code == 2 and ended.stderr.contains("REMOVE_ANALYST")
    expect not ended.stderr.contains("ANALYST_NAME")
  })
}

test "a start removes an analyst even when the one that it names to add is there already" {
  with_server(() => {
    red = new_crew("red")
    start(["ANALYST_NAME=cy", "ANALYST_PASSWORD=cy password"])
    cy = new_session("cy")

    start(["REMOVE_ANALYST=ADA", "ANALYST_NAME=cy", "ANALYST_PASSWORD="])
    expect token_status(red.analyst) == 401 and cy.get(red.path).status() == 200
  })
}

test "a start that can't add the new analyst says why, and adds and removes nobody" {
  with_server(() => {
    red = new_crew("red")
    _ = appoint(red.analyst, red.path, "max", "manager")
    stranger = new_account("bea")
    send_sigterm()
    for (leaver, name, password, why) in [
      ("ada", "bea", "another password", "already has the name bea"),
      ("ada", "MAX", "another password", "already has the name MAX"),
      ("ada", "cy", "short", "ANALYST_PASSWORD: it has to be 8 to"),
      ("ada", "cy", "", "ANALYST_PASSWORD: it isn't set"),
      ("", "bea", "another password", "already has the name bea"),
    ] {
      started = launch(leaver, name, password)
      expect started.wait_for_exit(1m) == some(2) and started.stderr().contains(why)
    }

    start(["ANALYST_NAME=", "ANALYST_PASSWORD="])
    expect makes_team(red.analyst) == 201 and makes_team(stranger) == 403
    expect join("cy").status() == 200
  })
}

test "a present or removed analyst's name starts the service, whatever the password" {
  with_server(() => {
    ada = new_session("ada")
    replacing: List<Text> = [
      "REMOVE_ANALYST=ada",
      "ANALYST_NAME=cy",
      "ANALYST_PASSWORD=another password",
    ]
    start(replacing)
    cy = as_user("cy").with_login(log_in("cy", "another password"))
    for variables in [replacing, ["ANALYST_NAME=cy", "ANALYST_PASSWORD="], ["ANALYST_NAME=ada"]] {
      start(variables)
      expect is_shut_out(ada, "ada") and makes_team(cy) == 201
    }

    start(["REMOVE_ANALYST=cy", "ANALYST_NAME=", "ANALYST_PASSWORD="])
    expect token_status(ada) == 401 and token_status(cy) == 401
  })
}

test "a start with a removed analyst's name warns that it adds nobody" {
  with_server(() => {
    start(["REMOVE_ANALYST=ada"])
    send_sigterm()
    started = launch("", "ada", "ada password")
    expect started.wait_for_exit(1m) is none and started.stderr().contains("give a new name")
  })
}

test "a start does all that its settings ask, or is refused and does none of it" {
  set_time_limit(120s)
  var rng = random.new(each(0..12))
  with_server(() => {
    _ = (join("bea"), join("bea@example.com"))
    accounts: List<Text> = ["ada", "bea", "bea@example.com", "cy", "dee@example.com"]
    var ranks = Map.of(accounts, name => (name, rank_of(name)))
    for _ in 0..6 {
      leaver = pick(edit rng, ["", "", "ada", "ada", "ADA", "bea", "cy", "dee@example.com"])
      name = pick(edit rng, accounts + ["", "ADA", "Bea", "cy", "Cy", " cy", "c\u{7}y"])
      password =
        pick(edit rng, ["another password", "another password", "", "short", "password123"])
      expected = ranks_after(ranks, leaver, name, password)

      send_sigterm()
      started = launch(leaver, name, password)
      if expected is some(changed) {
        expect started.wait_for_exit(1m) is none
        started.signal(:term)
        expect started.wait_for_exit(1m) == some(0)
        ranks = changed
      } else {
        expect started.wait_for_exit(1m) == some(2) and started.stderr().contains("error: ")
      }

      start(["ANALYST_NAME="])
      for account, rank in ranks { expect rank_of(account) == rank }
    }
  })
}

test "a start that can't save the new analyst, or can't listen, adds and removes nobody" {
  with_server(() => {
    send_sigterm()
    is_port_taken = each(false, true)
    if is_port_taken { listen_at("squatter", scenarios.port) } else { set_disk_fault(:full) }
    exit_code = launch("ada", "cy", "cy password").wait_for_exit(1m)
    expect exit_code == some(if is_port_taken { 1 } else { 2 })

    if is_port_taken { close("squatter") } else { set_disk_fault(:ok) }
    start(["ANALYST_NAME="])
    expect (rank_of("ada"), rank_of("cy")) is (:analyst, :nobody)
  })
}

test "whatever fails, an analyst is replaced whole or not at all" {
  with_server(() => {
    send_sigterm()
    simulate(() => {
      started = launch("ada", "cy", "cy password")
      if started.wait_for_exit(1s) is none { started.signal(:kill) }
    })

    start(["ANALYST_NAME="])
    expect (rank_of("ada"), rank_of("cy")) is (:analyst, :nobody) | (:removed, :analyst)
  })
}

test "whatever fails, a server that was told to remove an analyst never serves them" {
  with_server(() => {
    ada = new_session("ada")
    reply = simulate(() => {
      start(["REMOVE_ANALYST=ada"])
      ada.get("/teams")
    })

    expect reply.end is not :status(200)
    expect is_shut_out(ada, "ada")
  })
}
