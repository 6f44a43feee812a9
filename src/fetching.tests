// Fetching one post. The notices that a fetch earns are tested in notices.tests.
import server/scenarios { DiskFault, set_disk_fault }
import ./scenes {
  admin, ask, confirm_bundle, draft, post_short, whole, with_server, withdraw, worker,
}

test "a reply is fetched with the headlines above it" with scenarios {
  with_server(() => {
    (ann, bo) = (worker("ann"), worker("bo"))
    _ = ann.post("/posts", draft("Road survey"))
    _ = ann.post("/posts", draft("Lunch"))
    _ = ann.post("/posts", draft("Which road?", parent: 1))
    _ = ann.post("/posts", draft("The upper one", parent: 3))

    thread = bo.get("/posts/4")
    expect thread.int_at("posts.size") == 3
    expect thread.text_at("posts.0.headline") == "Road survey"
    expect thread.text_at("posts.1.headline") == "Which road?"
    expect thread.text_at("posts.2.from") == "ann"
      and thread.text_at("posts.2.body") == "At length."
    expect thread.body.count("At length.") == 1
    expect bo.get("/posts/5").status() == 404
  })
}

test "a fetched reply comes without its parent only once that's confirmed" with scenarios {
  with_server(() => {
    (ann, bo) = (worker("ann"), worker("bo"))
    _ = ann.post("/posts", draft("Which road?"))
    offered = ask(bo, 1_000).text_at("id")
    _ = ann.post("/posts", draft("The upper one", parent: 1))
    expect bo.get("/posts/2").text_at("posts.0.headline") == "Which road?"

    _ = confirm_bundle(bo, offered)
    expect bo.get("/posts/2").int_at("posts.size") == 1
    expect ask(bo, 1_000).text_at("posts.0.headline") == "The upper one"
  })
}

test "a fetch goes up a thread only as far as the first headline that the reader has"
    with scenarios {
  with_server(() => {
    (sita, bo, ann) = (admin(), worker("bo"), worker("ann"))
    post_short(sita, "Which road?")
    post_short(bo, "The upper one", parent: 1)
    post_short(sita, "Thank you", parent: 2)
    expect bo.get("/posts/3").json_at("posts") == "[{whole(sita, 3)}]"

    thread = ann.get("/posts/3")
    expect thread.int_at("posts.size") == 3 and thread.json_at("posts.2") == whole(sita, 3)
    expect thread.json_at("posts.0").ends_with(`"headline":"Which road?"}`)
    expect thread.json_at("posts.1").ends_with(`"headline":"The upper one"}`)
  })
}

test "a withdrawn post can be replied to, and has its marks above a fetched reply" with scenarios {
  with_server(() => {
    (ann, bo) = (worker("ann"), worker("bo"))
    _ = ann.post("/posts", draft("Take the upper trail"))
    _ = withdraw(ann, 1)
    expect ann.post("/posts", draft("Why not?", parent: 1)).status() == 201

    thread = bo.get("/posts/2")
    expect thread.json_at("posts.0")
      .ends_with(`"headline":"Take the upper trail","withdrawn":true}`)
    expect thread.json_at("posts.1").ends_with(`"body":"At length."}`)
  })
}

test "a fetch answers from a disk that's broken or slow" with scenarios {
  fault: DiskFault = each(DiskFault.error, :slow(10s))
  with_server(() => {
    (sita, bo) = (admin(), worker("bo").with_timeout(1m))
    post_short(sita, "Bridge is safe", "urgent")
    set_disk_fault(fault)
    for _ in 0..2 { expect bo.get("/posts/1").text_at("posts.0.body") == "b" }
  })
}
