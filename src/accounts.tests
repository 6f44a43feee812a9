import tasks
import server/saved_state
import server/scenarios { anonymous, day, move_clock }
import ./main
import ./scenes {
  add_member, admin, ask, draft, expect_bundle, expect_error, id_of, is_outranked, log_in_as,
  post_short, remove_member, restart_with_admin, send_login, set_password, warnings_at_restart,
  whole, with_server, withdraw, worker,
}

test "only staff add members, and never above their own role" with scenarios {
  with_server(() => {
    expect add_member(anonymous(), "eve", "worker").status() == 401
    expect add_member(worker("ann"), "eve", "worker").status() == 403
    expect add_member(admin(), "maya", "coordinator").status() == 201

    maya = log_in_as("maya")
    expect add_member(maya, "eve", "admin").status() == 403
    expect add_member(maya, "ann", "worker").status() == 409
    expect add_member(maya, "bo", "worker").text_at("role") == "worker"
    expect maya.get("/members").int_at("members.size") == 4
  })
}

test "a coordinator adds only workers" with scenarios {
  with_server(() => {
    _ = add_member(admin(), "hari", "admin")
    expect add_member(log_in_as("hari"), "gita", "coordinator").status() == 201

    gita = log_in_as("gita")
    for name in ["spare", "hari"] { expect is_outranked(add_member(gita, name, "coordinator")) }
    expect not gita.get("/members").contains("spare")
    expect add_member(gita, "spare", "worker").status() == 201
  })
}

test "a coordinator can't remove a peer or take over their account" with scenarios {
  with_server(() => {
    peer = add_member(admin(), "raj", "coordinator").text_at("id")
    _ = add_member(admin(), "maya", "coordinator")
    maya = log_in_as("maya")
    expect set_password(maya, peer, "mine from now").status() == 403
    expect remove_member(maya, peer).status() == 403
    expect remove_member(admin(), peer).status() == 204
  })
}

test "added admins are equals, and nobody can remove themselves" with scenarios {
  with_server(() => {
    sita = admin()
    for name in ["ram", "hari"] { expect add_member(sita, name, "admin").status() == 201 }
    team = sita.get("/members")
    for at in 0..3 { expect team.text_at("members.{at}.role") == "admin" }

    ram = log_in_as("ram")
    for name in ["sita", "hari", "ram"] {
      expect is_outranked(remove_member(ram, id_of(name)))
      expect is_outranked(set_password(ram, id_of(name), "mine from now"))
    }

    expect is_outranked(remove_member(sita, id_of("sita")))
  })
}

test "the admin from ADMIN_NAME can reset an added admin's password" with scenarios {
  with_server(() => {
    id = add_member(admin(), "hari", "admin").text_at("id")
    lost_phone = log_in_as("hari")
    expect set_password(admin(), id, "a new password").status() == 204
    expect ask(lost_phone, 1_000).status() == 401
    expect send_login("hari", "hari password").status() == 401
    expect send_login("hari", "a new password").text_at("role") == "admin"
  })
}

test "the admin from ADMIN_NAME can remove an added admin, whose posts stay" with scenarios {
  with_server(() => {
    for name in ["ram", "hari"] { _ = add_member(admin(), name, "admin") }
    ram = log_in_as("ram")
    _ = ram.post("/posts", draft("Goodbye"))
    expect remove_member(admin(), id_of("ram")).status() == 204
    expect ask(ram, 1_000).status() == 401
    expect send_login("ram", "ram password").status() == 401
    expect ask(log_in_as("hari"), 1_000).text_at("posts.0.from") == "ram"
  })
}

test "a new ADMIN_NAME outranks the last, and a used one changes nothing" with scenarios {
  with_server(() => {
    sita = admin()
    for name in ["maya", "sita"] {
      restart_with_admin(name)
      expect is_outranked(remove_member(sita, id_of("maya")))
    }

    expect remove_member(log_in_as("maya"), id_of("sita")).status() == 204
    restart_with_admin("sita")
    expect ask(sita, 1_000).status() == 401
    expect send_login("sita", "sita password").status() == 401
  })
}

test "a restart warns if ADMIN_NAME adds nobody, unless it names the newest admin" with scenarios {
  with_server(() => {
    _ = worker("maya")
    for name in ["sita", "Sita"] { expect warnings_at_restart(name) == 0 }
    for _ in 0..2 { expect warnings_at_restart("maya") == 1 }
    expect send_login("maya", "maya password").text_at("role") == "worker"
    expect admin().get("/members").int_at("members.size") == 2

    for _ in 0..2 { expect warnings_at_restart("gita") == 0 }
    expect send_login("gita", "gita password").text_at("role") == "admin"
    expect warnings_at_restart("sita") == 1
    for _ in 0..2 { expect warnings_at_restart("ops@example.org") == 0 }
  })
}

// Saves what a first start did when the admin from ADMIN_NAME got rank 2, like any other admin.
fn save_old_admin() {
  with saved_state.Store = database.open() {
    if database.members().list().items.is_empty() {
      members.add_admin_from_env("ADMIN_NAME", "ADMIN_PASSWORD", database, 2)
    }
  }
}

fn main_on_old_data() -> u8 {
  save_old_admin() catch _ { return 1 }
  main.main()
}

test "admins in old data stay equals until there's a new ADMIN_NAME" with scenarios {
  settings = ["ADMIN_NAME=sita", "ADMIN_PASSWORD=sita password"]
  scenarios.run(main_on_old_data, settings: settings, () => {
    ram_id = add_member(admin(), "ram", "admin").text_at("id")
    expect warnings_at_restart("sita") == 0 and warnings_at_restart("ram") == 1
    expect is_outranked(remove_member(admin(), ram_id))
    expect is_outranked(remove_member(log_in_as("ram"), id_of("sita")))

    restart_with_admin("maya")
    for name in ["sita", "ram"] {
      expect remove_member(log_in_as("maya"), id_of(name)).status() == 204
    }
  })
}

test "a removed member is shut out" with scenarios {
  with_server(() => {
    id = add_member(admin(), "ann", "worker").text_at("id")
    ann = log_in_as("ann")
    expect remove_member(admin(), id).status() == 204
    expect ann.post("/posts", draft("Hello")).status() == 401
  })
}

test "a member who's added back is owed no old notice, and isn't the author of their old posts"
    with scenarios {
  with_server(() => {
    (sita, old_bo) = (admin(), worker("bo"))
    post_short(old_bo, "Goodbye")
    post_short(sita, "Bridge is safe", "urgent")
    expect old_bo.get("/posts/2").status() == 200
    expect remove_member(sita, id_of("bo")).status() == 204

    bo = worker("bo")
    expect withdraw(sita, 2).status() == 204
    bundle = ask(bo, 1_000)
    expect_bundle(bundle, [whole(sita, 1)])
    expect bundle.text_at("posts.0.from") == "bo"
    expect_error(withdraw(bo, 1), 403, "forbidden")
  })
}

test "an admin can't keep a session by racing their removal" with scenarios {
  with_server(() => {
    id = add_member(admin(), "ram", "admin").text_at("id")
    (sita, ram) = (admin(), log_in_as("ram"))
    replies = simulate(only: [], () => tasks.map_index(3, i => match i {
      0 => remove_member(sita, id)
      1 => send_login("ram", "ram password")
      else => ram.put("/me/password", `{"old_password":"ram password","password":"only mine now"}`)
    }))

    expect replies[0].status() == 204 and ask(ram, 250).status() == 401
    for session in replies.filter(reply => reply.status() == 200) {
      expect ask(anonymous().with_login(session), 250).status() == 401
    }

    for password in ["ram password", "only mine now"] {
      expect send_login("ram", password).status() == 401
    }
  })
}

test "a new password ends the old sessions, whoever sets it" with scenarios {
  with_server(() => {
    id = add_member(admin(), "ann", "worker").text_at("id")
    first = log_in_as("ann")
    changed =
      first.put("/me/password", `{"old_password":"ann password","password":"only mine now"}`)
    second = anonymous().with_login(changed)
    expect first.post("/posts", draft("Hello")).status() == 401
    expect second.post("/posts", draft("Hello")).status() == 201

    expect set_password(admin(), id, "ann password").status() == 204
    expect second.post("/posts", draft("Hello")).status() == 401
    expect log_in_as("ann").post("/posts", draft("Hello")).status() == 201
  })
}

test "a session outlasts two months without signal" with scenarios {
  with_server(() => {
    ann = worker("ann")
    move_clock(day * 60)
    expect ann.post("/posts", draft("Back again")).status() == 201
  })
}

test "a session ends after 90 days without use" with scenarios {
  (idle_days, status) = each((89, 201), (91, 401))
  with_server(() => {
    ann = worker("ann")
    move_clock(day * idle_days)
    expect ann.post("/posts", draft("Back again")).status() == status
  })
}

test "a session that's in use ends after a year" with scenarios {
  with_server(() => {
    ann = worker("ann")
    for _ in 0..7 {
      move_clock(day * 52)
      expect ann.post("/posts", draft("Still here")).status() == 201
    }

    move_clock(day * 2)
    expect ann.post("/posts", draft("Still here")).status() == 401
  })
}

test "a 21st login ends the member's oldest session" with scenarios {
  with_server(() => {
    _ = add_member(admin(), "bo", "worker")
    sessions = List.filled_by(21, _ => log_in_as("bo"))
    expect ask(sessions[0], 1_000).status() == 401
    for session in sessions[1..] { expect_bundle(ask(session, 1_000), []) }
  })
}

test "logging out ends that session and no other" with scenarios {
  with_server(() => {
    (phone, laptop) = (worker("ann"), log_in_as("ann"))
    expect phone.post("/logout", "").status() == 204
    expect phone.post("/posts", draft("Hello")).status() == 401
    expect laptop.post("/posts", draft("Hello")).status() == 201
  })
}
