// One team's story of withdrawn, replaced and expired posts, to the byte. Each part goes on from
// the one before.
import server/scenarios { Reply, TestClient, day, kill, start, wait }
import ./scenes {
  add_member, admin, ask, confirm, draft, expect_bundle, expect_error, log_in_as, notice,
  post_short, seconds_in, whole, with_server, withdraw, worker,
}

data Team { sita: TestClient, gita: TestClient, bo: TestClient, ann: TestClient, dev: TestClient }

const first_notice = `{"id":1,"withdrawn":true,"replaced_by":2}`
const reply_notice = `{"id":3,"withdrawn":true}`

// The entry for the whole of a post.
fn Team.whole(self, id: Int) -> Text { @sita.get("/posts/{id}").json_at("posts.0") }

// Returns the bundle that Ann doesn't confirm.
fn Team.warn(self) -> Reply {
  _ = @sita.post("/posts", draft("Bridge is out", "urgent", "Take the upper trail.", "b"))
  (to_bo, to_ann) = (ask(@bo, 1_000), ask(@ann, 1_000))
  for bundle in [to_bo, to_ann] { expect_bundle(bundle, [@whole(1)]) }
  confirm(@bo, to_bo)

  expect_error(withdraw(@bo, 1), 403, "forbidden")
  expect_error(@bo.post("/posts", draft("No", replaces: 1)), 403, "forbidden")
  expect withdraw(@gita, 9).status() == 404
  expect_error(@gita.post("/posts", draft("No", replaces: 9)), 422, "no_post")
  expect @sita.get("/posts/2").status() == 404
  to_ann
}

fn Team.replace_warning(self) {
  _ = @gita.post("/posts", draft("Upper trail is closed", "urgent", "s", "b", replaces: 1))
  expect_error(ask(@bo, 98), 422, "too_small")
  expect ask(@bo, 98).text_at("message") == "Ask for at least 99 bytes."
  expect_bundle(ask(@bo, 127), [], `{"urgent":[1,1,1],"routine":[0,0,0],"bytes":161,"notices":1}`)
  for bytes in [128, 220] {
    expect_bundle(
      ask(@bo, bytes),
      [first_notice],
      `{"urgent":[1,1,1],"routine":[0,0,0],"bytes":119}`,
    )
  }

  for reader in [@bo, @sita] { expect_bundle(ask(reader, 245), [first_notice, @whole(2)]) }
  expect_bundle(ask(@gita, 1_000), [])
}

fn Team.confirm_late(self, old_bundle: Reply) {
  expect_bundle(ask(@ann, 1_000), [first_notice, @whole(2)])
  bundle = ask(@ann, 1_000, old_bundle.text_at("id"))
  expect_bundle(bundle, [first_notice, @whole(2)])
  confirm(@ann, bundle)

  kill()
  start([])
  expect_bundle(ask(@ann, 1_000), [])
  expect_bundle(ask(@bo, 1_000), [first_notice, @whole(2)])
}

fn Team.reply_to_withdrawn(self) {
  _ = @bo.post("/posts", draft("Seen it", "routine", "s", "b", parent: 1))
  expect_bundle(ask(@dev, 323), [@whole(2)], `{"urgent":[0,0,0],"routine":[2,1,1],"bytes":234}`)

  at = @dev.get("/posts/1").int_at("posts.0.at")
  headline =
    `{"id":1,"priority":"urgent","from":"sita","at":` + "{at}" + `,"headline":"Bridge is out"`
  marks = `,"withdrawn":true,"replaced_by":2}`
  expect_bundle(ask(@dev, 437), [
    headline + marks,
    @whole(2),
    @bo.get("/posts/3").json_at("posts.0"),
  ])
  expect @whole(1) == headline + `,"summary":"Take the upper trail.","body":"b"` + marks
}

fn Team.withdraw_again(self) {
  for reply in [withdraw(@bo, 3), withdraw(@bo, 3), withdraw(@sita, 1)] {
    expect reply.status() == 204
  }

  expect @dev.get("/posts/1").int_at("posts.0.replaced_by") == 2
  expect_bundle(ask(@dev, 1_000), [@whole(2), reply_notice])
  expect_bundle(ask(@ann, 1_000), [])
}

fn Team.expire(self) {
  for expires in [seconds_in(0s) - 1, seconds_in(day * 367)] {
    expect_error(@sita.post("/posts", draft("Clinic today", expires: expires)), 422, "bad_expiry")
  }

  (sender, expires) = (@sita.with_header("idempotency-key", "key"), seconds_in(5s))
  clinic = draft("Clinic today", "routine", "s", "b", expires: expires)
  expect sender.post("/posts", clinic).int_at("id") == 4
  bundle = ask(@ann, 192)
  expect bundle.text_at("posts.0.headline") == "Clinic today"
  expect bundle.int_at("posts.0.expires") == expires and not bundle.contains("summary")
  confirm(@ann, bundle)

  wait(5s)
  expect_bundle(ask(@ann, 1_000), [])
  expect_bundle(ask(@dev, 1_000), [@whole(2), reply_notice])
  expect sender.post("/posts", clinic).int_at("id") == 4
}

fn Team.withdraw_routine(self) {
  _ = @sita.post("/posts", draft("Rice has come", "routine", "s", "b"))
  bundle = ask(@ann, 1_000)
  expect_bundle(bundle, [@whole(5)])
  confirm(@ann, bundle)

  _ = withdraw(@sita, 5)
  _ = @sita.post("/posts", draft("River is rising", "urgent", "s", "b"))
  expect_bundle(
    ask(@ann, 222),
    [@whole(6)],
    `{"urgent":[0,0,0],"routine":[0,0,0],"bytes":26,"notices":1}`,
  )
  expect_bundle(ask(@ann, 223), [`{"id":5,"withdrawn":true}`, @whole(6)])
}

test "a team is told of the posts that end" with scenarios {
  with_server(() => {
    _ = add_member(admin(), "gita", "coordinator")
    team = Team {
      sita: admin(),
      gita: log_in_as("gita"),
      bo: worker("bo"),
      ann: worker("ann"),
      dev: worker("dev"),
    }

    unconfirmed = team.warn()
    team.replace_warning()
    team.confirm_late(unconfirmed)
    team.reply_to_withdrawn()
    team.withdraw_again()
    team.expire()
    team.withdraw_routine()
  })
}

test "a notice names the post's own replacement, even once that's been replaced" with scenarios {
  with_server(() => {
    (sita, bo, ann) = (admin(), worker("bo"), worker("ann"))
    post_short(sita, "Clinic Monday")
    confirm(bo, ask(bo, 1_000))
    expect ann.get("/posts/1").status() == 200
    post_short(sita, "Clinic Tuesday", replaces: 1)
    post_short(sita, "Clinic Friday", replaces: 2)

    // The ids differ because Bo has the text of post 1, and Ann was only sent it.
    for (reader, id) in [(bo, "-9lWHArI"), (ann, "I-MwkzUl")] {
      bundle = ask(reader, 1_000)
      expect_bundle(bundle, [notice(1, replaced_by: 2), whole(sita, 3)])
      expect bundle.bytes().size == 238 and bundle.text_at("id") == id
    }

    expect bo.get("/posts/2").int_at("posts.0.replaced_by") == 3
  })
}
