import server/scenarios { anonymous, day, move_clock }
import ./scenes { add_member, admin, draft, log_in_as, with_server, worker }

test "only staff add members, and never above their own role" with scenarios {
  with_server(() => {
    expect add_member(anonymous(), "eve", "worker").status() == 401
    expect add_member(worker("ann"), "eve", "worker").status() == 403
    expect add_member(admin(), "maya", "coordinator").status() == 201

    maya = log_in_as("maya")
    expect add_member(maya, "eve", "admin").status() == 403
    expect add_member(maya, "ann", "worker").status() == 409
    expect add_member(maya, "bo", "worker").text_at("role") == "worker"
    expect maya.get("/members").int_at("members.size") == 4
  })
}

test "a coordinator can't remove a peer or take over their account" with scenarios {
  with_server(() => {
    peer = add_member(admin(), "raj", "coordinator").text_at("id")
    _ = add_member(admin(), "maya", "coordinator")
    maya = log_in_as("maya")
    expect maya.put("/members/{peer}/password", `{"password":"mine from now"}`).status() == 403
    expect maya.delete("/members/{peer}").status() == 403
    expect admin().delete("/members/{peer}").status() == 204
  })
}

test "a removed member is shut out" with scenarios {
  with_server(() => {
    id = add_member(admin(), "ann", "worker").text_at("id")
    ann = log_in_as("ann")
    expect admin().delete("/members/{id}").status() == 204
    expect ann.post("/posts", draft("Hello")).status() == 401
  })
}

test "a new password ends the old sessions, whoever sets it" with scenarios {
  with_server(() => {
    id = add_member(admin(), "ann", "worker").text_at("id")
    first = log_in_as("ann")
    changed =
      first.put("/me/password", `{"old_password":"ann password","password":"only mine now"}`)
    second = anonymous().with_login(changed)
    expect first.post("/posts", draft("Hello")).status() == 401
    expect second.post("/posts", draft("Hello")).status() == 201

    expect admin().put("/members/{id}/password", `{"password":"ann password"}`).status() == 204
    expect second.post("/posts", draft("Hello")).status() == 401
    expect log_in_as("ann").post("/posts", draft("Hello")).status() == 201
  })
}

test "a session outlasts two months without signal" with scenarios {
  with_server(() => {
    ann = worker("ann")
    move_clock(day * 60)
    expect ann.post("/posts", draft("Back again")).status() == 201
  })
}

test "a session ends after 90 days without use" with scenarios {
  (idle_days, status) = each((89, 201), (91, 401))
  with_server(() => {
    ann = worker("ann")
    move_clock(day * idle_days)
    expect ann.post("/posts", draft("Back again")).status() == status
  })
}

test "a session that's in use ends after a year" with scenarios {
  with_server(() => {
    ann = worker("ann")
    for _ in 0..7 {
      move_clock(day * 52)
      expect ann.post("/posts", draft("Still here")).status() == 201
    }

    move_clock(day * 2)
    expect ann.post("/posts", draft("Still here")).status() == 401
  })
}

test "logging out ends that session and no other" with scenarios {
  with_server(() => {
    (phone, laptop) = (worker("ann"), log_in_as("ann"))
    expect phone.post("/logout", "").status() == 204
    expect phone.post("/posts", draft("Hello")).status() == 401
    expect laptop.post("/posts", draft("Hello")).status() == 201
  })
}
