// Checks a few boards at every allowance. A slip of one byte shows only at one allowance, which a
// generated history seldom asks for.
import server/scenarios
import ../scenes { with_server }
import ./session { Session, Texts }

const go = Texts { headline: "Go" }

// The first few headlines take a digit off both a count and the bytes, alone or with their parent.
test "every allowance keeps the rules as the waiting numbers lose digits" with scenarios {
  set_time_limit(120s)
  parent = each(none, some(1))
  with_server(() => {
    var session = Session("worker")
    session.post(:ann, "routine", Texts { headline: "Lunch" })
    for _ in 0..10 { session.post(:ann, "urgent", go, parent) }

    for bytes in 91..400 { _ = session.ask_and_check(bytes) }
  })
}

// The first notice takes a digit off their count, and the last takes the count away.
test "every allowance keeps the rules as notices run out" with scenarios {
  set_time_limit(120s)
  urgent_count = each(0, 5, 10)
  with_server(() => {
    var session = Session("worker")
    for id in 1..=10 {
      session.post(:reader, if id <= urgent_count { "urgent" } else { "routine" }, go)
    }

    session.post(:sita, "urgent", Texts { headline: "Stay" }, replaces: 3)
    for id in 1..=10 { session.withdraw(:sita, id) }

    for bytes in 100..500 { _ = session.ask_and_check(bytes) }
  })
}

// The wanted posts are a reply under a withdrawn post, an urgent post and one that's owed a notice.
test "every allowance keeps the rules when posts are wanted" with scenarios {
  set_time_limit(120s)
  want = each([4, 5, 2], [2, 5, 4])
  with_server(() => {
    var session = Session("worker")
    for priority in ["urgent", "routine"] { session.post(:reader, priority, go) }
    stay = Texts { headline: "Stay", summary: "In short.", body: "At length." }
    for parent in [none, some(3)] { session.post(:sita, "routine", stay, parent) }
    for _ in 0..2 { session.post(:sita, "urgent", stay) }
    for id in 1..=3 { session.withdraw(:sita, id) }

    for bytes in 100..620 { _ = session.ask_and_check(bytes, want: want) }
  })
}

// The reader was only sent posts 1 to 4. Replies need the first three's headlines, which may come
// with their notices or after them.
test "every allowance keeps the rules when a notice and its headline are both waiting"
    with scenarios {
  set_time_limit(120s)
  (first_priority, want) = each(("urgent", [6]), ("routine", [2]), ("routine", [4]))
  with_server(() => {
    var session = Session("worker")
    for priority in [first_priority, "routine", "urgent", "routine"] {
      session.post(:sita, priority, go)
    }

    _ = session.ask_and_check(1_000)
    for id in 1..=4 { session.withdraw(:sita, id) }
    for (parent, priority) in [(1, "urgent"), (2, "routine"), (3, "routine")] {
      session.post(:sita, priority, Texts { headline: "Why?" }, parent)
    }

    for bytes in 100..750 { _ = session.ask_and_check(bytes, want: want) }
  })
}
