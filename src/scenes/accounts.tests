// Sessions and passwords.
import tasks
import server/scenarios { anonymous, as_user, count_writes_containing, power_loss, start }
import ../main { with_server }
import ./crew {
  Crew, appoint, change_password, log_in, new_account, new_crew, new_session, token_status,
}

with scenarios

test "logging out ends that session, and no other" {
  with_server(() => {
    red = new_crew("red")
    second = new_session("red-manager")
    expect second.post("/logout", "").status() == 204
    expect second.get(red.path).status() == 401 and second.post("/logout", "").status() == 401
    expect red.manager.get(red.path).status() == 200
  })
}

test "a new password ends the old one and every earlier token, and keeps the account's roles" {
  with_server(() => {
    red = new_crew("red")
    (first, _) = appoint(red.analyst, red.path, "etl", "pipeline")
    login = log_in("etl")
    second = as_user("etl").with_login(login)
    changed = change_password(first, "etl password", "a fresh secret")
    expect changed.status() == 200
    expect changed.body == login.body.replace(login.text_at("token"), changed.text_at("token"))

    renewed = Crew { ..red, pipeline: as_user("etl").with_login(changed) }
    for _ in 0..2 {
      expect token_status(first) == 401 and token_status(second) == 401
      expect log_in("etl").status() == 401
      expect log_in("etl", "a fresh secret").status() == 200
      expect renewed.report(red.stake([5_000]), 1, (50, 50)).status() == 200
      power_loss()
      start([])
    }

    expect count_writes_containing("a fresh secret") == 0
  })
}

test "a change of password that's refused changes nothing" {
  with_server(() => {
    sam = new_account("sam")
    (from, to, status) = each(
      ("a wrong guess", "a fresh secret", 403),
      ("sam password", "short", 400),
      ("sam password", "password123", 400),
    )

    expect change_password(sam, from, to).status() == status
    expect sam.put("/password", `{"new_password":"a fresh secret"}`).status() == 400
    expect change_password(anonymous(), "sam password", "a fresh secret").status() == 401
    expect token_status(sam) == 200 and log_in("sam").status() == 200
    expect log_in("sam", to).status() == 401
  })
}

test "ANALYST_PASSWORD doesn't bring back an analyst's old password" {
  with_server(() => {
    ada = as_user("ada")
      .with_login(change_password(new_session("ada"), "ada password", "a fresh secret"))
    start([])
    expect log_in("ada").status() == 401
    expect ada.post("/teams", `{"name":"Checkout","granted":1}`).status() == 201
  })
}

test "going back to an earlier password revives none of its tokens" {
  with_server(() => {
    first = new_account("sam")
    second = as_user("sam").with_login(change_password(first, "sam password", "a fresh secret"))
    third = as_user("sam").with_login(change_password(second, "a fresh secret", "sam password"))
    fourth = as_user("sam").with_login(change_password(third, "sam password", "sam password"))
    expect [first, second, third, fourth].map(client => token_status(client))
      == [401, 401, 401, 200]
  })
}

test "a request that's repeated under its key gets no token from an old password" {
  with_server(() => {
    body = "name=sam&password=sam+password"
    (joining, logging_in) = (
      anonymous().with_header("idempotency-key", "join"),
      anonymous().with_header("idempotency-key", "log in"),
    )
    expect joining.post("/join", body, :form).contains("token")
    sam = as_user("sam")
      .with_login(logging_in.post("/login", body, :form))
      .with_header("idempotency-key", "change")
    expect change_password(sam, "sam password", "a fresh secret").status() == 200

    expect joining.post("/join", body, :form).status() == 409
    expect logging_in.post("/login", body, :form).status() == 401
    expect change_password(sam, "sam password", "a fresh secret").status() == 401
  })
}

test "a login that races a change of password is left with no token that works" {
  with_server(() => {
    sam = new_account("sam")
    replies = simulate(only: [], () => tasks.map_index(2, i => {
      if i == 0 { change_password(sam, "sam password", "a fresh secret") } else { log_in("sam") }
    }))

    expect token_status(as_user("sam").with_login(replies[0])) == 200
    expect replies[1].status() == 401
      or token_status(as_user("thief").with_login(replies[1])) == 401
  })
}

test "of two changes of password at the same time, only one counts" {
  with_server(() => {
    clients = [new_account("sam"), new_session("sam")]
    replies = simulate(only: [], () => tasks.map_index(2, i => {
      change_password(clients[i], "sam password", "fresh secret {i}")
    }))

    expect replies.count(reply => reply.status() == 200) == 1
    for i, reply in replies {
      expect (log_in("sam", "fresh secret {i}").status() == 200) == (reply.status() == 200)
      expect token_status(clients[i]) == 401
    }
  })
}

test "whatever fails, a password and its tokens end together or not at all" {
  with_server(() => {
    sam = new_account("sam")
    changed = simulate(() => change_password(sam, "sam password", "a fresh secret"))
    start([])
    statuses = (token_status(sam), log_in("sam").status(), log_in("sam", "a fresh secret").status())
    expect statuses == (401, 401, 200)
      or (statuses == (200, 200, 401) and changed.end is not :status(200))
  })
}
