// The notices that a reader is owed for posts that they were sent, and never confirmed.
import json
import tasks
import server/scenarios { DiskFault, Reply, TestClient, kill, power_loss, set_disk_fault, start }
import ./scenes {
  admin, ask, confirm, confirm_bundle, draft, expect_bundle, expect_error, with_server, withdraw,
  worker,
}

const notice = `{"id":1,"withdrawn":true}`

fn post_warning(author: TestClient) {
  expect author.post("/posts", draft("Bridge is safe", "urgent", "s", "b")).int_at("id") == 1
}

data Team { sita: TestClient, gita: TestClient, bo: TestClient, ann: TestClient, dev: TestClient }

// The entry for the whole of a post.
fn Team.whole(self, id: Int) -> Text { @sita.get("/posts/{id}").json_at("posts.0") }

// Returns the bundle that Ann doesn't confirm.
fn Team.withdraw_what_was_sent(self) -> Reply {
  post_warning(@sita)
  for reader in [@bo, @gita] { expect reader.get("/posts/1").status() == 200 }
  unconfirmed = ask(@ann, 1_000)
  expect_bundle(unconfirmed, [@whole(1)])

  kill()
  start([])
  _ = withdraw(@sita, 1)
  for reader in [@bo, @gita, @ann] {
    waiting = `{"urgent":[0,0,0],"routine":[0,0,0],"bytes":26,"notices":1}`
    expect_bundle(ask(reader, 109), [], waiting)
    expect_bundle(ask(reader, 110), [notice])
  }

  expect @dev.get("/posts/1").json_at("posts.0.withdrawn") == "true"
  for reader in [@dev, @sita] { expect_bundle(ask(reader, 1_000), []) }
  unconfirmed
}

fn Team.reply_to_it(self, unconfirmed: Reply) {
  for reader in [@bo, @ann] { confirm(reader, ask(reader, 1_000)) }
  expect_bundle(ask(@ann, 1_000, unconfirmed.text_at("id")), [])

  _ = @sita.post("/posts", draft("Who checked it?", "routine", "s", "b", parent: 1))
  expect_bundle(ask(@ann, 1_000), [@whole(2)])
  thread: List<Text> = [@whole(1).replace(`,"summary":"s","body":"b"`, ""), @whole(2)]
  expect_bundle(ask(@bo, 1_000), thread)
  expect ask(@bo, 1_000).bytes().size == 313

  waiting = `{"urgent":[0,0,0],"routine":[2,1,1],"bytes":229`
  expect_bundle(ask(@gita, 100), [], waiting + `,"notices":1}`)
  expect_bundle(ask(@gita, 130), [notice], waiting + "}")
  expect_bundle(ask(@gita, 1_000), thread)
}

test "a team is told when a post that they were sent is withdrawn" with scenarios {
  with_server(() => {
    team = Team {
      sita: admin(),
      gita: worker("gita"),
      bo: worker("bo"),
      ann: worker("ann"),
      dev: worker("dev"),
    }

    team.reply_to_it(team.withdraw_what_was_sent())
  })
}

test "a notice is still owed once the bundle that earned it is forgotten" with scenarios {
  with_server(() => {
    (sita, ann) = (admin(), worker("ann"))
    post_warning(sita)
    first = ask(ann, 1_000)
    expect first.text_at("posts.0.body") == "b"
    _ = withdraw(sita, 1)

    for _ in 0..20 {
      _ = sita.post("/posts", draft("Lunch", "routine", "s", "b"))
      expect ask(ann, 10_000).json_at("posts.0") == notice
    }

    expect_error(confirm_bundle(ann, first.text_at("id")), 404, "no_bundle")
    expect ask(ann, 1_000).json_at("posts.0") == notice
  })
}

test "a headline above a fetched reply earns a notice, which no fetch settles" with scenarios {
  with_server(() => {
    (sita, bo) = (admin(), worker("bo").with_header("idempotency-key", "key"))
    post_warning(sita)
    _ = sita.post("/posts", draft("Who checked it?", parent: 1))
    expect bo.get("/posts/2").int_at("posts.size") == 2
    for id in [1, 2] { _ = withdraw(sita, id) }

    expect bo.get("/posts/2").body.count("withdrawn") == 2
    expect_bundle(ask(bo, 1_000), [notice, `{"id":2,"withdrawn":true}`])
  })
}

test "HEAD sends no headline, and earns no notice" with scenarios {
  with_server(() => {
    (sita, bo) = (admin(), worker("bo"))
    post_warning(sita)
    expect bo.call("HEAD", "/posts/1", "").status() == 200
    _ = withdraw(sita, 1)
    expect_bundle(ask(bo, 1_000), [])
  })
}

test "when nothing can be saved, a fetch still answers and earns no notice" with scenarios {
  with_server(() => {
    (sita, bo) = (admin(), worker("bo"))
    post_warning(sita)
    set_disk_fault(:full)
    expect ask(bo, 1_000).status() == 507
    expect bo.get("/posts/1").text_at("posts.0.body") == "b"

    set_disk_fault(:ok)
    power_loss()
    start([])
    expect withdraw(sita, 1).status() == 204
    expect_bundle(ask(bo, 1_000), [])
  })
}

test "a fetch answers from a disk that's broken or slow" with scenarios {
  fault: DiskFault = each(DiskFault.error, :slow(10s))
  with_server(() => {
    (sita, bo) = (admin(), worker("bo").with_timeout(1m))
    post_warning(sita)
    set_disk_fault(fault)
    for _ in 0..2 { expect bo.get("/posts/1").text_at("posts.0.body") == "b" }
  })
}

fn has_unmarked(reply: Reply, id: Int) -> Bool {
  entries = json.parse(reply.body)
  entries.at("posts")
    .items()
    .any(entry => entry.at("id").int() == id and entry.at("withdrawn").opt_bool() is none)
}

test "fetches and a bundle that race a withdrawal each earn the notices of what they brought"
    with scenarios {
  with_server(() => {
    (sita, bo) = (admin(), worker("bo"))
    for headline in ["One", "Two", "Six"] { _ = sita.post("/posts", draft(headline)) }
    replies = simulate(only: [], () => tasks.map_index(4, i => match i {
      0 => bo.get("/posts/1")
      1 => bo.get("/posts/2")
      2 => ask(bo, 170)
      else => withdraw(sita, 1)
    }))

    power_loss()
    start([])
    for id in [2, 3] { _ = withdraw(sita, id) }
    ids = [1, 2, 3].filter(id => replies[..3].any(reply => has_unmarked(reply, id)))
    expect ids.has(2)
    expect_bundle(ask(bo, 1_000), ids.map(id => "\{\"id\":{id},\"withdrawn\":true}"))
  })
}
