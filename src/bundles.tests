import tasks
import server/scenarios { becomes_true, power_loss, start, stored_rows }
import ./bundle { Delivery }
import ./post { Withdrawal }
import ./samples { sample_post }
import ./scenes {
  add_member, admin, ask, confirm_bundle, draft, expect_bundle, expect_error, log_in_as, post_short,
  remove_member, whole, with_server, worker,
}

test "a bundle is offered again until it's confirmed, even after a power cut" with scenarios {
  with_server(() => {
    (ann, bo) = (worker("ann"), worker("bo"))
    _ = ann.post("/posts", draft("Bridge is out", "urgent"))
    first = ask(bo, 180)
    expect first.text_at("posts.0.headline") == "Bridge is out"
    expect first.json_at("waiting.urgent") == "[0,1,1]"

    power_loss()
    start([])
    expect ask(bo, 180).body == first.body
    scenes.confirm(bo, first)

    power_loss()
    start([])
    expect_bundle(ask(bo, 180), [`{"id":1,"summary":"In short.","body":"At length."}`])
  })
}

test "a new urgent post goes ahead of an unconfirmed bundle, even in a retry" with scenarios {
  with_server(() => {
    (ann, bo) = (worker("ann"), worker("bo").with_header("idempotency-key", "key"))
    _ = ann.post("/posts", draft("Lunch"))
    expect ask(bo, 180).text_at("posts.0.headline") == "Lunch"

    _ = ann.post("/posts", draft("Bridge is out", "urgent"))
    retry = ask(bo, 180)
    expect retry.text_at("posts.0.headline") == "Bridge is out"
    expect retry.json_at("waiting.routine") == "[1,1,1]"
  })
}

test "a confirmation's idempotency key isn't kept" with scenarios {
  with_server(() => {
    (ann, bo) = (worker("ann"), worker("bo").with_header("idempotency-key", "key"))
    for headline in ["One", "Two"] {
      _ = ann.post("/posts", draft(headline))
      scenes.confirm(bo, ask(bo, 1_000))
      expect_bundle(ask(bo, 1_000), [])
    }
  })
}

test "an urgent headline gets the byte that it takes off the waiting numbers" with scenarios {
  with_server(() => {
    _ = admin().post("/posts", draft("Bridge is out at Dobhan", "urgent", "s", "b".repeat(800)))
    post_short(admin(), "Lunch")
    bo = worker("bo")
    expect ask(bo, 181).text_at("posts.0.headline") == "Lunch"

    exact = ask(bo, 182)
    expect exact.text_at("posts.0.headline") == "Bridge is out at Dobhan"
    expect exact.bytes().size == 182 and ask(bo, 183).body == exact.body
  })
}

test "an author isn't sent their own post, even as a parent" with scenarios {
  with_server(() => {
    (ann, bo) = (worker("ann"), worker("bo"))
    _ = ann.post("/posts", draft("Which road?"))
    _ = bo.post("/posts", draft("The upper one", parent: 1))
    for reply in [ask(ann, 1_000), ann.get("/posts/2")] {
      expect reply.int_at("posts.size") == 1 and reply.int_at("posts.0.parent") == 1
    }
  })
}

test "each member confirms only their own bundles" with scenarios {
  with_server(() => {
    (ann, bo) = (worker("ann"), worker("bo"))
    _ = admin().post("/posts", draft("Hello"))
    id = ask(ann, 1_000).text_at("id")
    expect confirm_bundle(bo, id).status() == 404 and ask(bo, 1_000, id).status() == 404
    expect_bundle(ask(ann, 1_000, id), [])
    expect ask(bo, 1_000).int_at("posts.size") == 1
  })
}

test "an allowance that's out of range is refused" with scenarios {
  with_server(() => {
    ann = worker("ann")
    for bytes in [-1, 0, 1_000_001] { expect ask(ann, bytes).status() == 400 }
    refusal = ask(ann, 84)
    expect refusal.status() == 422 and refusal.text_at("message") == "Ask for at least 85 bytes."
    for bytes in [85, 1_000_000] { expect ask(ann, bytes).status() == 200 }
  })
}

test "an allowance that's too small doesn't save its confirmation" with scenarios {
  with_server(() => {
    (sita, bo) = (admin(), worker("bo"))
    post_short(sita, "Rice has come")
    first = ask(bo, 1_000)
    expect_bundle(first, [whole(sita, 1)])
    expect first.text_at("id") == "gfTabJBb"

    refusal = ask(bo, 84, "gfTabJBb")
    expect_error(refusal, 422, "too_small")
    expect refusal.text_at("message") == "Ask for at least 85 bytes."
    expect ask(bo, 1_000).body == first.body

    empty = ask(bo, 85, "gfTabJBb")
    expect_bundle(empty, [])
    expect empty.text_at("id") == "47DEQpj8"
  })
}

test "bundles that are asked for and confirmed at the same time all count" with scenarios {
  with_server(() => {
    (ann, bo) = (worker("ann"), worker("bo"))
    var ids = List<Text>()
    for headline in ["One", "Two"] {
      _ = ann.post("/posts", draft(headline))
      ids.push(ask(bo, 170).text_at("id"))
    }

    replies = simulate(only: [], () => tasks.map_index(4, i => match i {
      0 => confirm_bundle(bo, ids[0])
      1 => ask(bo, 170, ids[1])
      2 => ask(bo, 1_000)
      else => ann.post("/posts", draft("Three", "urgent"))
    }))

    left = ask(bo, 100)
    expect left.json_at("waiting.routine") == "[0,2,2]"
    expect left.json_at("waiting.urgent") == "[1,1,1]"
    for offered in replies[1..3] { scenes.confirm(bo, offered) }
  })
}

test "whatever fails, a bundle that arrived can be confirmed and a retry loses nothing"
    with scenarios {
  with_server(() => {
    (ann, bo) = (worker("ann"), worker("bo"))
    _ = ann.post("/posts", draft("Bridge is out", "urgent"))
    id = ask(bo, 180).text_at("id")

    attempt = simulate(() => ask(bo, 180, id))
    rest = if attempt.end is :status(200) { attempt } else { ask(bo, 180, id) }
    expect_bundle(rest, [`{"id":1,"summary":"In short.","body":"At length."}`])
    expect_bundle(ask(bo, 180, rest.text_at("id")), [])
  })
}

test "a removed member's receipts are deleted, and their posts stay" with scenarios {
  with_server(() => {
    id = add_member(admin(), "ann", "worker").text_at("id")
    ann = log_in_as("ann")
    _ = ann.post("/posts", draft("Goodbye"))
    _ = ask(ann, 1_000)
    _ = ann.get("/posts/1")
    expect stored_rows("readers").size == 1 and stored_rows("sent").size == 1

    _ = remove_member(admin(), id)
    expect becomes_true(20s, () => stored_rows("readers").is_empty())
    expect stored_rows("sent").is_empty()
    expect ask(admin(), 1_000).text_at("posts.0.from") == "ann"
  })
}

test "a bundle that an older build offered earns a notice only once it's confirmed" {
  var state = State {}, reader = Reader()
  state.posts.put(1, Frozen.of(sample_post()))
  state.withdrawals.put(1, Withdrawal { member_id: "ann", replaced_by: none })
  reader.offer("old", [Delivery { post: 1, receipt: :body }])
  state.readers.put("bo", reader)

  confirmed = each(none, some("old"))
  asked = BundleRequest { bytes: 1_000, confirm: confirmed, want: none }
  expect pack_for(state, "bo", asked, Moment.epoch()).json.contains("withdrawn")
    == (confirmed is not none)
}
