import runtime
import tasks
import server/scenarios { anonymous, day, kill, move_clock, start, stored_rows, wait }
import ./scenes {
  add_member, admin, draft, expect_error, log_in_as, post_short, with_server, worker,
}

test "only a member can post" with scenarios {
  with_server(() => {
    expect anonymous().post("/posts", draft("Hello")).status() == 401
    expect worker("ann").post("/posts", draft("Hello")).body == `{"id":1}`
  })
}

test "a post needs a priority and three texts, which are measured in characters" with scenarios {
  with_server(() => {
    ann = worker("ann")
    longest = draft("क".repeat(200), summary: "क".repeat(1_000), body: "क".repeat(20_000))
    expect ann.post("/posts", longest).status() == 201
    for refused in [
      draft(""),
      draft(" \u{a0}"),
      draft("a".repeat(201)),
      draft("Hello", "whenever"),
      draft("Hello", summary: ""),
      draft("Hello", summary: "a".repeat(1_001)),
      draft("Hello", body: ""),
      draft("Hello", body: "a".repeat(20_001)),
    ] {
      expect ann.post("/posts", refused).status() == 400
    }
  })
}

test "whatever fails, an accepted post is kept and a retry doesn't save it twice" with scenarios {
  with_server(() => {
    ann = worker("ann")
    senders = List.filled_by(3, i => ann.with_header("idempotency-key", "key-{i}"))
    replies = simulate(() => tasks.map_index(3, i => senders[i].post("/posts", draft("Hello"))))
    for i, sender in senders {
      retry = sender.post("/posts", draft("Hello"))
      expect retry.status() == 201
      if replies[i].end is :status(201) { expect retry.body == replies[i].body }
    }

    expect stored_rows("posts").size == 3
  })
}

test "a post that's retried three weeks later isn't saved twice" with scenarios {
  with_server(() => {
    ann = worker("ann").with_header("idempotency-key", "key")
    expect ann.post("/posts", draft("Hello")).int_at("id") == 1
    wait(day * 21)
    expect ann.post("/posts", draft("Hello")).int_at("id") == 1
  })
}

test "a member can make 1,000 posts in 24 hours" with scenarios {
  set_time_limit(120s)
  with_server(() => {
    ann = worker("ann")
    for _ in 0..1_000 { expect ann.post("/posts", draft("Hello")).status() == 201 }
    move_clock(23h)
    expect ann.post("/posts", draft("Hello")).status() == 429
    expect worker("bo").post("/posts", draft("Hello")).status() == 201
    move_clock(1h)
    expect ann.post("/posts", draft("Hello")).status() == 201
  })
}

// A member can make 31 of these in 24 hours.
fn longest_draft() -> Text {
  draft("प".repeat(200), summary: "प".repeat(1_000), body: "प".repeat(20_000))
}

test "a member can post 2,000,000 bytes in 24 hours" with scenarios {
  with_server(() => {
    (ann, bo) = (worker("ann"), worker("bo"))
    longest = longest_draft()
    for _ in 0..31 { expect bo.post("/posts", longest).status() == 201 }
    refusal = bo.post("/posts", longest)
    expect_error(refusal, 429, "too_many")
    expect refusal.text_at("message") == "You can post 2,000,000 bytes in 24 hours."

    retrying = bo.with_header("idempotency-key", "key")
    for _ in 0..2 {
      expect retrying.post("/posts", draft("h", "routine", "s", "प".repeat(9_466))).int_at("id")
        == 32
    }

    shortest = draft("h", "routine", "s", "b", replaces: 2)
    expect_error(bo.post("/posts", shortest), 429, "too_many")
    expect scenes.withdraw(bo, 1).status() == 204
    expect_error(bo.post("/posts", shortest), 429, "too_many")
    kill()
    start([])
    expect_error(bo.post("/posts", shortest), 429, "too_many")
    expect not bo.get("/posts/2").contains("withdrawn")

    expect ann.post("/posts", draft("h")).int_at("id") == 33
    move_clock(25h)
    expect bo.post("/posts", longest).status() == 201
  })
}

test "posts that a fast clock dated in the future count toward the daily limit" with scenarios {
  with_server(() => {
    (bo, longest) = (worker("bo"), longest_draft())
    move_clock(day * 30)
    for _ in 0..31 { expect bo.post("/posts", longest).status() == 201 }

    move_clock(day * -30)
    expect_error(bo.post("/posts", longest), 429, "too_many")
    move_clock(day * 30 + 23h)
    expect_error(bo.post("/posts", longest), 429, "too_many")
    move_clock(2h)
    accepted = bo.post("/posts", longest)
    expect accepted.status() == 201 and accepted.int_at("id") == 32
  })
}

// What each takes in a bundle.
table Letter | text: Str | bytes: Int {
  control    | "\u{1}"   | 6
  emoji      | "🌧"       | 4
  nepali     | "प"       | 3
  quote      | "\""      | 2
  plain      | "a"       | 1
}

type Hours = Int where 0 <= it <= 25
type BodyLength = Int where 15_000 <= it <= 20_000

// After some hours, a member sends 20 long posts, and may withdraw each at once.
data Burst { after: Hours, is_by_admin: Bool, letter: Letter, length: BodyLength, withdraws: Bool }
data Accepted { hour: Int, is_by_admin: Bool, bytes: Int }

test "a post is refused just when it would take its author past 2,000,000 bytes in 24 hours" (
  bursts: [Burst; 5],
) with scenarios {
  set_time_limit(5m)
  with_server(() => {
    (sita, bo) = (admin(), worker("bo"))
    var accepted = List<Accepted>(), hour = 0
    for burst in bursts {
      move_clock(1h * burst.after)
      hour += burst.after
      (author, text) = (if burst.is_by_admin { sita } else { bo }, burst.letter.text)
      long = draft(text.repeat(200), "urgent", text.repeat(1_000), text.repeat(burst.length))
      bytes = (1_200 + burst.length) * burst.letter.bytes
      for _ in 0..20 {
        recent =
          accepted.filter(each => each.is_by_admin == burst.is_by_admin and hour - each.hour < 24)
        reply = author.post("/posts", long)
        if recent.sum(each => each.bytes) + bytes > 2_000_000 {
          expect_error(reply, 429, "too_many")
          continue
        }

        accepted.push(Accepted { hour, is_by_admin: burst.is_by_admin, bytes })
        expect reply.int_at("id") == accepted.size
        if burst.withdraws {
          expect scenes.withdraw(author, accepted.size).status() == 204
        }
      }
    }
  })
}

test "a server that's short of memory takes no post from anyone, but still answers a retry"
    with scenarios {
  role = each("worker", "coordinator", "admin")
  with_server(() => {
    _ = add_member(admin(), "ann", role)
    ann = log_in_as("ann")
    retrying = ann.with_header("idempotency-key", "key")
    expect retrying.post("/posts", draft("Hello")).int_at("id") == 1

    runtime.simulate_memory_shortage(true)
    refusal = ann.post("/posts", draft("One more"))
    expect_error(refusal, 507, "memory")
    expect refusal.text_at("message") == "The board is full. Raise STET_MEMORY."
    expect retrying.post("/posts", draft("Hello")).int_at("id") == 1

    runtime.simulate_memory_shortage(false)
    expect ann.post("/posts", draft("One more")).int_at("id") == 2
  })
}

test "a post that has several faults gets the error of the first check" with scenarios {
  with_server(() => {
    bo = worker("bo")
    post_short(admin(), "Hello")
    expect_error(bo.post("/posts", draft("No", replaces: 1)), 403, "forbidden")
    expect_error(bo.post("/posts", draft("No", replaces: 1, expires: 0)), 422, "bad_expiry")
    worst = draft("No", body: "प".repeat(20_000), parent: 99, replaces: 1, expires: 0)
    expect_error(bo.post("/posts", worst), 422, "no_parent")

    for _ in 0..31 { expect bo.post("/posts", longest_draft()).status() == 201 }
    expect_error(bo.post("/posts", worst), 429, "too_many")
    runtime.simulate_memory_shortage(true)
    expect_error(bo.post("/posts", worst), 507, "memory")
  })
}

test "a reply needs a parent that's already on the board" with scenarios {
  with_server(() => {
    refusal = worker("ann").post("/posts", draft("To myself", parent: 1))
    expect_error(refusal, 422, "no_parent")
  })
}

test "a parent or a replaced post below 1 is refused, and uses up no id" with scenarios {
  with_server(() => {
    for refused in [draft("Hello", replaces: 0), draft("Hello", parent: 0)] {
      expect_error(admin().post("/posts", refused), 400, "bad_request")
    }

    expect admin().post("/posts", draft("Hello")).int_at("id") == 1
  })
}

test "replies nest 500 deep" with scenarios {
  set_time_limit(120s)
  with_server(() => {
    ann = worker("ann")
    _ = ann.post("/posts", draft("Hello"))
    for parent in 1..=500 {
      expect ann.post("/posts", draft("Yes", parent: parent)).status() == 201
    }

    expect_error(ann.post("/posts", draft("Yes", parent: 501)), 422, "too_deep")
    expect ann.post("/posts", draft("No", parent: 500)).status() == 201
  })
}
