// Who is owed the notice of a withdrawal, and when it comes.
import json
import tasks
import server/scenarios { Reply, TestClient, day, kill, power_loss, set_disk_fault, start, wait }
import ./scenes {
  add_member, admin, ask, confirm, confirm_bundle, draft, expect_bundle, expect_error, log_in_as,
  notice, post_short, seconds_in, whole, with_server, withdraw, worker,
}

fn post_warning(author: TestClient) {
  expect author.post("/posts", draft("Bridge is safe", "urgent", "s", "b")).int_at("id") == 1
}

test "a notice is offered until it's confirmed, to all who have the post but its withdrawer"
    with scenarios {
  with_server(() => {
    (sita, ann, bo) = (admin(), worker("ann"), worker("bo"))
    _ = ann.post("/posts", draft("Take the upper trail"))
    for reader in [sita, bo] { confirm(reader, ask(reader, 1_000)) }
    for member in [sita, ann] { expect withdraw(member, 1).status() == 204 }
    expect_bundle(ask(sita, 1_000), [])

    for reader in [ann, bo] {
      expect ask(reader, 98).int_at("waiting.notices") == 1
      for _ in 0..2 { expect_bundle(ask(reader, 1_000), [notice(1)]) }
      next = ask(reader, 1_000, ask(reader, 1_000).text_at("id"))
      expect_bundle(next, [])
    }
  })
}

test "a bundle that races a withdrawal has none of the post, or is followed by the notice"
    with scenarios {
  with_server(() => {
    (sita, ann, bo) = (admin(), worker("ann"), worker("bo"))
    _ = ann.post("/posts", draft("Take the upper trail"))
    replies = simulate(only: [], () => tasks.map_index(3, i => match i {
      0 => ask(bo, 1_000)
      1 => withdraw(ann, 1)
      else => withdraw(sita, 1)
    }))

    expect replies[1].status() == 204 and replies[2].status() == 204
    next = ask(bo, 1_000, replies[0].text_at("id"))
    was_sent = replies[0].json_at("posts") != "[]"
    if was_sent { expect_bundle(next, [notice(1)]) } else { expect_bundle(next, []) }
  })
}

test "a notice names the post's own replacement, even once that's been replaced" with scenarios {
  with_server(() => {
    (sita, bo, ann) = (admin(), worker("bo"), worker("ann"))
    post_short(sita, "Clinic Monday")
    confirm(bo, ask(bo, 1_000))
    expect ann.get("/posts/1").status() == 200
    post_short(sita, "Clinic Tuesday", replaces: 1)
    post_short(sita, "Clinic Friday", replaces: 2)

    // The ids differ because Bo has the text of post 1, and Ann was only sent it.
    for (reader, id) in [(bo, "-9lWHArI"), (ann, "I-MwkzUl")] {
      bundle = ask(reader, 1_000)
      expect_bundle(bundle, [notice(1, replaced_by: 2), whole(sita, 3)])
      expect bundle.bytes().size == 238 and bundle.text_at("id") == id
    }

    expect bo.get("/posts/2").int_at("posts.0.replaced_by") == 3
  })
}

test "a notice is still owed once the bundle that earned it is forgotten" with scenarios {
  with_server(() => {
    (sita, ann) = (admin(), worker("ann"))
    post_warning(sita)
    first = ask(ann, 1_000)
    expect first.text_at("posts.0.body") == "b"
    _ = withdraw(sita, 1)

    for _ in 0..20 {
      post_short(sita, "Lunch")
      expect ask(ann, 10_000).json_at("posts.0") == notice(1)
    }

    expect_error(confirm_bundle(ann, first.text_at("id")), 404, "no_bundle")
    expect ask(ann, 1_000).json_at("posts.0") == notice(1)
  })
}

test "a headline above a fetched reply earns a notice, which no fetch settles" with scenarios {
  with_server(() => {
    (sita, bo) = (admin(), worker("bo").with_header("idempotency-key", "key"))
    post_warning(sita)
    _ = sita.post("/posts", draft("Who checked it?", parent: 1))
    expect bo.get("/posts/2").int_at("posts.size") == 2
    for id in [1, 2] { _ = withdraw(sita, id) }

    expect bo.get("/posts/2").body.count("withdrawn") == 2
    expect_bundle(ask(bo, 1_000), [notice(1), notice(2)])
  })
}

test "HEAD sends no headline, and earns no notice" with scenarios {
  with_server(() => {
    (sita, bo) = (admin(), worker("bo"))
    post_warning(sita)
    expect bo.call("HEAD", "/posts/1", "").status() == 200
    _ = withdraw(sita, 1)
    expect_bundle(ask(bo, 1_000), [])
  })
}

test "when nothing can be saved, a fetch still answers and earns no notice" with scenarios {
  with_server(() => {
    (sita, bo) = (admin(), worker("bo"))
    post_warning(sita)
    set_disk_fault(:full)
    expect ask(bo, 1_000).status() == 507
    expect bo.get("/posts/1").text_at("posts.0.body") == "b"

    set_disk_fault(:ok)
    power_loss()
    start([])
    expect withdraw(sita, 1).status() == 204
    expect_bundle(ask(bo, 1_000), [])
  })
}

fn has_unmarked(reply: Reply, id: Int) -> Bool {
  entries = json.parse(reply.body)
  entries.at("posts")
    .items()
    .any(entry => entry.at("id").int() == id and entry.at("withdrawn").opt_bool() is none)
}

test "fetches and a bundle that race a withdrawal each earn the notices of what they brought"
    with scenarios {
  with_server(() => {
    (sita, bo) = (admin(), worker("bo"))
    for headline in ["One", "Two", "Six"] { _ = sita.post("/posts", draft(headline)) }
    replies = simulate(only: [], () => tasks.map_index(4, i => match i {
      0 => bo.get("/posts/1")
      1 => bo.get("/posts/2")
      2 => ask(bo, 170)
      else => withdraw(sita, 1)
    }))

    power_loss()
    start([])
    for id in [2, 3] { _ = withdraw(sita, id) }
    ids = [1, 2, 3].filter(id => replies[..3].any(reply => has_unmarked(reply, id)))
    expect ids.has(2)
    expect_bundle(ask(bo, 1_000), ids.map(id => notice(id)))
  })
}

// Two stories follow, to the byte. Each part of one goes on from the part before.

data Team { sita: TestClient, gita: TestClient, bo: TestClient, ann: TestClient, dev: TestClient }

fn Team.new(gita_role: Str) -> Team {
  expect add_member(admin(), "gita", gita_role).status() == 201
  Team {
    sita: admin(),
    gita: log_in_as("gita"),
    bo: worker("bo"),
    ann: worker("ann"),
    dev: worker("dev"),
  }
}

fn Team.whole(self, id: Int) -> Text { whole(@sita, id) }

test "a team is told of the posts that end" with scenarios {
  with_server(() => {
    team = Team(gita_role: "coordinator")
    unconfirmed = team.warn()
    team.replace_warning()
    team.confirm_late(unconfirmed)
    team.reply_to_withdrawn()
    team.withdraw_again()
    team.expire()
    team.withdraw_routine()
  })
}

// Returns the bundle that Ann doesn't confirm.
fn Team.warn(self) -> Reply {
  _ = @sita.post("/posts", draft("Bridge is out", "urgent", "Take the upper trail.", "b"))
  (to_bo, to_ann) = (ask(@bo, 1_000), ask(@ann, 1_000))
  for bundle in [to_bo, to_ann] { expect_bundle(bundle, [@whole(1)]) }
  confirm(@bo, to_bo)

  expect_error(withdraw(@bo, 1), 403, "forbidden")
  expect_error(@bo.post("/posts", draft("No", replaces: 1)), 403, "forbidden")
  expect withdraw(@gita, 9).status() == 404
  expect_error(@gita.post("/posts", draft("No", replaces: 9)), 422, "no_post")
  expect @sita.get("/posts/2").status() == 404
  to_ann
}

fn Team.replace_warning(self) {
  post_short(@gita, "Upper trail is closed", "urgent", replaces: 1)
  expect_error(ask(@bo, 98), 422, "too_small")
  expect ask(@bo, 98).text_at("message") == "Ask for at least 99 bytes."
  expect_bundle(ask(@bo, 127), [], `{"urgent":[1,1,1],"routine":[0,0,0],"bytes":161,"notices":1}`)
  for bytes in [128, 220] {
    expect_bundle(
      ask(@bo, bytes),
      [notice(1, replaced_by: 2)],
      `{"urgent":[1,1,1],"routine":[0,0,0],"bytes":119}`,
    )
  }

  for reader in [@bo, @sita] {
    expect_bundle(ask(reader, 245), [notice(1, replaced_by: 2), @whole(2)])
  }

  expect_bundle(ask(@gita, 1_000), [])
}

fn Team.confirm_late(self, old_bundle: Reply) {
  expect_bundle(ask(@ann, 1_000), [notice(1, replaced_by: 2), @whole(2)])
  bundle = ask(@ann, 1_000, old_bundle.text_at("id"))
  expect_bundle(bundle, [notice(1, replaced_by: 2), @whole(2)])
  confirm(@ann, bundle)

  kill()
  start([])
  expect_bundle(ask(@ann, 1_000), [])
  expect_bundle(ask(@bo, 1_000), [notice(1, replaced_by: 2), @whole(2)])
}

fn Team.reply_to_withdrawn(self) {
  post_short(@bo, "Seen it", parent: 1)
  expect_bundle(ask(@dev, 323), [@whole(2)], `{"urgent":[0,0,0],"routine":[2,1,1],"bytes":234}`)

  at = @dev.get("/posts/1").int_at("posts.0.at")
  headline =
    `{"id":1,"priority":"urgent","from":"sita","at":` + "{at}" + `,"headline":"Bridge is out"`
  marks = `,"withdrawn":true,"replaced_by":2}`
  expect_bundle(ask(@dev, 437), [headline + marks, @whole(2), whole(@bo, 3)])
  expect @whole(1) == headline + `,"summary":"Take the upper trail.","body":"b"` + marks
}

fn Team.withdraw_again(self) {
  for reply in [withdraw(@bo, 3), withdraw(@bo, 3), withdraw(@sita, 1)] {
    expect reply.status() == 204
  }

  expect @dev.get("/posts/1").int_at("posts.0.replaced_by") == 2
  expect_bundle(ask(@dev, 1_000), [@whole(2), notice(3)])
  expect_bundle(ask(@ann, 1_000), [])
}

fn Team.expire(self) {
  for expires in [seconds_in(0s) - 1, seconds_in(day * 367)] {
    expect_error(@sita.post("/posts", draft("Clinic today", expires: expires)), 422, "bad_expiry")
  }

  (sender, expires) = (@sita.with_header("idempotency-key", "key"), seconds_in(5s))
  clinic = draft("Clinic today", "routine", "s", "b", expires: expires)
  expect sender.post("/posts", clinic).int_at("id") == 4
  bundle = ask(@ann, 192)
  expect bundle.text_at("posts.0.headline") == "Clinic today"
  expect bundle.int_at("posts.0.expires") == expires and not bundle.contains("summary")
  confirm(@ann, bundle)

  wait(5s)
  expect_bundle(ask(@ann, 1_000), [])
  expect_bundle(ask(@dev, 1_000), [@whole(2), notice(3)])
  expect sender.post("/posts", clinic).int_at("id") == 4
}

fn Team.withdraw_routine(self) {
  post_short(@sita, "Rice has come")
  bundle = ask(@ann, 1_000)
  expect_bundle(bundle, [@whole(5)])
  confirm(@ann, bundle)

  _ = withdraw(@sita, 5)
  post_short(@sita, "River is rising", "urgent")
  expect_bundle(
    ask(@ann, 222),
    [@whole(6)],
    `{"urgent":[0,0,0],"routine":[0,0,0],"bytes":26,"notices":1}`,
  )
  expect_bundle(ask(@ann, 223), [notice(5), @whole(6)])
}

test "a team is told when a post that they were sent is withdrawn" with scenarios {
  with_server(() => {
    team = Team(gita_role: "worker")
    team.reply_to_it(team.withdraw_what_was_sent())
  })
}

// Returns the bundle that Ann doesn't confirm.
fn Team.withdraw_what_was_sent(self) -> Reply {
  post_warning(@sita)
  for reader in [@bo, @gita] { expect reader.get("/posts/1").status() == 200 }
  unconfirmed = ask(@ann, 1_000)
  expect_bundle(unconfirmed, [@whole(1)])

  kill()
  start([])
  _ = withdraw(@sita, 1)
  for reader in [@bo, @gita, @ann] {
    waiting = `{"urgent":[0,0,0],"routine":[0,0,0],"bytes":26,"notices":1}`
    expect_bundle(ask(reader, 109), [], waiting)
    expect_bundle(ask(reader, 110), [notice(1)])
  }

  expect @dev.get("/posts/1").json_at("posts.0.withdrawn") == "true"
  for reader in [@dev, @sita] { expect_bundle(ask(reader, 1_000), []) }
  unconfirmed
}

fn Team.reply_to_it(self, unconfirmed: Reply) {
  for reader in [@bo, @ann] { confirm(reader, ask(reader, 1_000)) }
  expect_bundle(ask(@ann, 1_000, unconfirmed.text_at("id")), [])

  post_short(@sita, "Who checked it?", parent: 1)
  expect_bundle(ask(@ann, 1_000), [@whole(2)])
  thread: List<Text> = [@whole(1).replace(`,"summary":"s","body":"b"`, ""), @whole(2)]
  expect_bundle(ask(@bo, 1_000), thread)
  expect ask(@bo, 1_000).bytes().size == 313

  waiting = `{"urgent":[0,0,0],"routine":[2,1,1],"bytes":229`
  expect_bundle(ask(@gita, 100), [], waiting + `,"notices":1}`)
  expect_bundle(ask(@gita, 130), [notice(1)], waiting + "}")
  expect_bundle(ask(@gita, 1_000), thread)
}
