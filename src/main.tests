// These tests find each route by themselves, including any that's added later.
import json
import server/access_test { Customer }
import server/request_search
import server/scenarios { anonymous }
import server/two_worlds
import ./scenes {
  add_member, admin, ask, confirm, draft, log_in_as, remove_member, seconds_in, with_server,
  withdraw, worker,
}

fn set_up_team(name: Str) -> Customer {
  change = json.object().put("old_password", "{name} password").put("password", "{name} password")
  expect worker(name).put("/me/password", change.finish()).status() == 200

  (boss, member) = (admin(), log_in_as(name))
  _ = member.post("/posts", draft("From {name}"))
  _ = boss.post("/posts", draft("To {name}", "urgent", parent: 1))
  slip = member.post("/posts", draft("A slip", expires: seconds_in(1h))).int_at("id")
  _ = withdraw(member, member.post("/posts", draft("Another", replaces: slip)).int_at("id"))
  first = ask(member, 300).text_at("id")
  confirm(member, ask(member, 300, first))

  gone_id = add_member(boss, "{name}-gone", "worker").text_at("id")
  gone = log_in_as("{name}-gone")
  _ = remove_member(boss, gone_id)
  Customer {
    people: [member],
    staff: [boss],
    staff_only: ["/members/*"],
    refused: [(gone, "/* except /login /healthz")],
  }
}

test "only the team can use the board, and only staff can manage the team" with scenarios {
  set_time_limit(5m)
  access_test.run(with_server, set_up_team, [:shared("/*")])
}

test "neither a stranger nor a removed member can tell that a post was made" with scenarios {
  set_time_limit(5m)
  two_worlds.run(with_server, worlds => {
    gone_id = add_member(admin(), "gone", "worker").text_at("id")
    (ann, gone) = (worker("ann"), log_in_as("gone"))
    _ = ask(gone, 300)
    _ = remove_member(admin(), gone_id)
    _ = worlds.secretly(
      owner: ann,
      outsiders: [gone, anonymous()],
      () => ann.post("/posts", draft("Bridge is out", "urgent")),
    )
    worlds.also_get(["/posts/1"])
  })
}

test "no sequence of requests breaks a rule or gets a 500" (seed: request_search.Seed)
    with scenarios {
  request_search.run(with_server, seed, set_up_team)
}
