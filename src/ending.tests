// Withdrawing, replacing and expiring posts, on the whole server. notices.tests has who is told.
import runtime
import tasks
import server/scenarios { day, move_clock, power_loss, start, stored_rows }
import ./scenes {
  add_member, admin, ask, draft, expect_bundle, expect_error, log_in_as, nothing_waiting, notice,
  seconds_in, with_server, withdraw, worker,
}

test "a post can be withdrawn by its author or by staff, and keeps its text" with scenarios {
  (name, status) = each(("ann", 204), ("gita", 204), ("sita", 204), ("bo", 403))
  with_server(() => {
    _ = add_member(admin(), "gita", "coordinator")
    (ann, bo) = (worker("ann"), worker("bo"))
    _ = ann.post("/posts", draft("Take the upper trail"))
    before = bo.get("/posts/1").body

    member = log_in_as(name)
    for _ in 0..2 { expect withdraw(member, 1).status() == status }
    for unknown in [0, 2] { expect withdraw(member, unknown).status() == 404 }

    power_loss()
    start([])
    marks = if status == 204 { `,"withdrawn":true` } else { "" }
    expect bo.get("/posts/1").body == before.replace("}]", marks + "}]")

    _ = withdraw(ann, 1)
    expect_error(withdraw(bo, 1), 403, "forbidden")
  })
}

test "a newcomer gets nothing of a withdrawn post but a headline that a reply needs"
    with scenarios {
  with_server(() => {
    (ann, bo) = (worker("ann"), worker("bo"))
    _ = ann.post("/posts", draft("Take the upper trail", "urgent"))
    _ = withdraw(ann, 1)
    empty = ask(bo, 1_000)
    expect_bundle(empty, [])

    _ = ann.post("/posts", draft("Why not?", parent: 1))
    thread = ask(bo, 1_000)
    expect thread.text_at("posts.0.priority") == "urgent"
    expect thread.json_at("posts.0").ends_with(`"Take the upper trail","withdrawn":true}`)
    expect thread.text_at("posts.1.body") == "At length."
    expect thread.json_at("waiting") == nothing_waiting
  })
}

test "whatever fails, a replacement and its withdrawal are saved together, and the first stands"
    with scenarios {
  with_server(() => {
    senders = [worker("ann"), admin()].map(member => member.with_header("idempotency-key", "key"))
    _ = log_in_as("ann").post("/posts", draft("Take the upper trail"))
    correction = draft("Upper trail is closed", replaces: 1)
    _ = simulate(() => tasks.map(senders, sender => sender.post("/posts", correction)))
    expect senders[0].get("/posts/1").contains("withdrawn") == (stored_rows("posts").size > 1)

    for sender in senders { expect sender.post("/posts", correction).status() == 201 }
    expect stored_rows("posts").size == 3
    expect senders[0].get("/posts/1").int_at("posts.0.replaced_by") == 2
  })
}

test "a replacement that's refused withdraws nothing" with scenarios {
  with_server(() => {
    (sita, ann) = (admin(), worker("ann"))
    _ = ann.post("/posts", draft("Take the upper trail"))
    expect_error(ann.post("/posts", draft("No", parent: 9, replaces: 1)), 422, "no_parent")
    expect_error(ann.post("/posts", draft("Itself", replaces: 2)), 422, "no_post")

    runtime.simulate_memory_shortage(true)
    expect ann.post("/posts", draft("No", replaces: 1)).status() == 507
    expect stored_rows("posts").size == 1 and not ann.get("/posts/1").contains("withdrawn")

    // This shortage is far past a full board, and the store takes only staff's changes.
    expect withdraw(sita, 1).status() == 204 and ann.get("/posts/1").contains("withdrawn")
  })
}

test "an expiry has to be in the future, by 366 days at most" with scenarios {
  with_server(() => {
    ann = worker("ann")
    _ = ann.post("/posts", draft("Clinic today"))
    for expires in [
      Int.min_value(),
      0,
      seconds_in(0s),
      seconds_in(day * 366 + 1s),
      Int.max_value(),
    ] {
      refusal = ann.post("/posts", draft("Clinic", replaces: 1, expires: expires))
      expect_error(refusal, 422, "bad_expiry")
    }

    expect not ann.get("/posts/1").contains("withdrawn")
    for expires in [seconds_in(1s), seconds_in(day * 366)] {
      id = ann.post("/posts", draft("Clinic", expires: expires)).int_at("id")
      expect ann.get("/posts/{id}").int_at("posts.0.expires") == expires
    }
  })
}

test "a post ends at the second that it expires, and can still be replied to and withdrawn"
    with scenarios {
  with_server(() => {
    (ann, bo) = (worker("ann"), worker("bo"))
    expires = seconds_in(1h)
    _ = ann.post("/posts", draft("Clinic today", "urgent", expires: expires))
    move_clock(Moment.from_seconds(expires) - Clock.now() - 1ms)
    expect ask(bo, 1_000).text_at("posts.0.body") == "At length."
    move_clock(1ms)
    expect_bundle(ask(bo, 1_000), [])
    expect bo.get("/posts/1").text_at("posts.0.body") == "At length."

    _ = ann.post("/posts", draft("Who came?", parent: 1))
    expect ask(bo, 100).json_at("waiting.routine") == "[2,1,1]"
    thread = ask(bo, 1_000)
    expect thread.json_at("posts.0")
      .ends_with("\"expires\":{expires},\"headline\":\"Clinic today\"}")

    expect withdraw(ann, 1).status() == 204
    expect_bundle(ask(bo, 1_000, thread.text_at("id")), [notice(1)])
  })
}

test "a warning comes again once a fast clock is corrected, until it really expires"
    with scenarios {
  with_server(() => {
    (ann, bo) = (worker("ann"), worker("bo"))
    expires = seconds_in(day * 7)
    _ = admin().post("/posts", draft("Landslide", "urgent", "s", "b", expires: expires))
    whole = admin().get("/posts/1").json_at("posts.0")
    move_clock(day * 30)
    expect_bundle(ask(ann, 1_000), [])

    move_clock(day * -30)
    for reader in [ann, bo] { expect_bundle(ask(reader, 1_000), [whole]) }
    power_loss()
    start([])
    for reader in [ann, bo] { expect_bundle(ask(reader, 1_000), [whole]) }

    move_clock(Moment.from_seconds(expires) - Clock.now())
    for reader in [ann, bo] { expect_bundle(ask(reader, 1_000), []) }
  })
}

test "setting the clock back revives an expired post but no withdrawn one, and ends no new one early"
    with scenarios {
  with_server(() => {
    (ann, bo) = (worker("ann"), worker("bo"))
    for _ in 0..2 {
      _ = ann.post("/posts", draft("Clinic today", expires: seconds_in(1h)))
    }

    move_clock(3h)
    _ = withdraw(ann, 2)
    expect_bundle(ask(bo, 1_000), [])

    power_loss()
    move_clock(0s - 3h)
    start([])
    _ = ann.post("/posts", draft("River is rising", expires: seconds_in(1h)))
    for _ in 0..2 {
      bundle = ask(bo, 1_000)
      expect bundle.int_at("posts.size") == 2
      expect bundle.int_at("posts.0.id") == 1 and bundle.int_at("posts.1.id") == 3
    }
  })
}
