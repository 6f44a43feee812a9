// Checks a few boards at every allowance. A slip of one byte shows only at one allowance, which a
// generated history seldom asks for.
import server/scenarios
import ../scenes { admin, ask, with_server, withdraw, worker }
import ./checks { check_bundle }
import ./phone { Entry, Phone, posts_in }
import ./session { make_post, mark_withdrawn }

// The first few headlines take a digit off both a count and the bytes, alone or with their parent.
test "every allowance keeps the rules as the waiting numbers lose digits" with scenarios {
  set_time_limit(120s)
  parent = each(none, some(1))
  with_server(() => {
    (ann, reader) = (worker("ann"), worker("reader"))
    var board: List<Entry> = [make_post(ann, "ann", "routine", ["Lunch", "s", "b"], none)]
    for _ in 0..10 {
      board.push(make_post(ann, "ann", "urgent", ["Go", "s", "b"], parent))
    }

    for bytes in 91..400 { check_bundle(board, Phone(), ask(reader, bytes), bytes) }
  })
}

// Here the first notice takes a digit off their count, and the last takes the count away.
test "every allowance keeps the rules as notices run out" with scenarios {
  set_time_limit(120s)
  urgent_count = each(0, 5, 10)
  with_server(() => {
    (sita, reader) = (admin(), worker("reader"))
    var board = List<Entry>(), phone = Phone()
    for at in 0..10 {
      priority = if at < urgent_count { "urgent" } else { "routine" }
      board.push(make_post(reader, "reader", priority, ["Go", "s", "b"], none))
    }

    phone.keep(board)
    board.push(make_post(sita, "sita", "urgent", ["Stay", "s", "b"], none, replaces: 3))
    mark_withdrawn(edit board[2], edit phone, false, 11)
    for edit post in board[..10] {
      _ = withdraw(sita, post.id)
      mark_withdrawn(edit post, edit phone, false, none)
    }

    for bytes in 100..500 { check_bundle(board, phone, ask(reader, bytes), bytes) }
  })
}

// The wanted posts are a reply under a withdrawn post, an urgent post and one that's owed a notice.
test "every allowance keeps the rules when posts are wanted" with scenarios {
  set_time_limit(120s)
  want = each([4, 5, 2], [2, 5, 4])
  with_server(() => {
    (sita, reader) = (admin(), worker("reader"))
    var board = List<Entry>(), phone = Phone()
    for priority in ["urgent", "routine"] {
      board.push(make_post(reader, "reader", priority, ["Go", "s", "b"], none))
    }

    phone.keep(board)
    for (priority, parent) in [
      ("routine", none),
      ("routine", some(3)),
      ("urgent", none),
      ("urgent", none),
    ] {
      board.push(make_post(sita, "sita", priority, ["Stay", "In short.", "At length."], parent))
    }

    for edit post in board[..3] {
      _ = withdraw(sita, post.id)
      mark_withdrawn(edit post, edit phone, false, none)
    }

    for bytes in 100..620 {
      check_bundle(board, phone, ask(reader, bytes, want: want), bytes, want)
    }
  })
}

// The reader was only sent posts 1 to 4. Replies need the first three's headlines, which may come
// with their notices or after them.
test "every allowance keeps the rules when a notice and its headline are both waiting"
    with scenarios {
  set_time_limit(120s)
  (priority, want) = each(("urgent", [6]), ("routine", [2]), ("routine", [4]))
  with_server(() => {
    (sita, reader) = (admin(), worker("reader"))
    var board = List<Entry>(), phone = Phone()
    for each_priority in [priority, "routine", "urgent", "routine"] {
      board.push(make_post(sita, "sita", each_priority, ["Go", "s", "b"], none))
    }

    phone.note_sent(posts_in(ask(reader, 1_000)))
    for edit post in board {
      _ = withdraw(sita, post.id)
      mark_withdrawn(edit post, edit phone, false, none)
    }

    for (parent, reply_priority) in [(1, "urgent"), (2, "routine"), (3, "routine")] {
      board.push(make_post(sita, "sita", reply_priority, ["Why?", "s", "b"], parent))
    }

    for bytes in 100..750 {
      check_bundle(board, phone, ask(reader, bytes, want: want), bytes, want)
    }
  })
}
