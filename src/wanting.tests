// Asking for posts with `want`, on the whole server.
import tasks
import server/scenarios { TestClient, kill, start, stored_rows }
import ./scenes {
  admin, ask, confirm, draft, expect_bundle, expect_error, post_short, with_server, worker,
}

// Sita posts, and Bo reads.
data Pair { sita: TestClient, bo: TestClient }

const summary_text = "s".repeat(100)
const body_text = "b".repeat(200)
const summary_field = ",\"summary\":\"{summary_text}\""
const body_field = ",\"body\":\"{body_text}\""

fn Pair.post(self, headline: Str, priority: Str = "routine", body: Str = body_text) {
  expect @sita.post("/posts", draft(headline, priority, summary_text, body)).status() == 201
}

// The entry for a post's headline, followed by these other fields.
fn Pair.headline(self, id: Int, more_fields: Str = "") -> Text {
  (fields, _) = @sita.get("/posts/{id}").json_at("posts.0").cut_text(`,"summary":`)
  "{fields}{more_fields}}"
}

fn summary(id: Int) -> Text { "\{\"id\":{id}{summary_field}}" }
fn rest(id: Int) -> Text { "\{\"id\":{id}{summary_field}{body_field}}" }

fn Pair.confirm_headlines(self, bytes: Int, ids: [Int]) {
  bundle = ask(@bo, bytes)
  expect bundle.json_at("posts") == "[{ids.map(id => @headline(id)).join(",")}]"
  confirm(@bo, bundle)
}

// One worker's story, to the byte. Each part goes on from the one before.
test "a worker gets the posts that he wants" with scenarios {
  with_server(() => {
    pair = Pair { sita: admin(), bo: worker("bo") }
    pair.jump_the_queue()
    pair.fill_what_is_left()
    pair.take_in_order()
    unconfirmed = pair.be_refused()
    pair.confirm_first(unconfirmed)
    pair.want_without_headline()
    pair.skip_long_body()
  })
}

fn Pair.jump_the_queue(self) {
  @post("Pay day has moved")
  @post("Rice has come")
  @confirm_headlines(280, [1, 2])
  @post("River is rising", "urgent")
  @confirm_headlines(200, [3])

  expect_bundle(
    ask(@bo, 418, want: [1]),
    [rest(1)],
    `{"urgent":[0,1,1],"routine":[0,1,1],"bytes":664}`,
  )
  for bundle in [ask(@bo, 418), ask(@bo, 418, want: [])] {
    expect_bundle(bundle, [rest(3)], `{"urgent":[0,0,0],"routine":[0,2,2],"bytes":664}`)
  }
}

fn Pair.fill_what_is_left(self) {
  expect_bundle(
    ask(@bo, 417, want: [1]),
    [summary(1), summary(3)],
    `{"urgent":[0,0,1],"routine":[0,1,2],"bytes":770}`,
  )
  expect_bundle(
    ask(@bo, 550, want: [1]),
    [rest(1), summary(3)],
    `{"urgent":[0,0,1],"routine":[0,1,1],"bytes":551}`,
  )
  expect_bundle(ask(@bo, 200, want: [1]), [], `{"urgent":[0,1,1],"routine":[0,2,2],"bytes":996}`)
}

fn Pair.take_in_order(self) {
  waiting = `{"urgent":[0,1,1],"routine":[0,0,1],"bytes":551}`
  expect_bundle(ask(@bo, 600, want: [1, 2]), [rest(1), summary(2)], waiting)
  expect_bundle(ask(@bo, 600, want: [2, 1]), [summary(1), rest(2)], waiting)
  expect_bundle(ask(@bo, 600, want: [2, 2, 1]), [summary(1), rest(2)], waiting)
  expect ask(@bo, 2_000, want: [2, 1]).body == ask(@bo, 2_000).body
}

// Returns the id of the bundle that's still unconfirmed.
fn Pair.be_refused(self) -> Text {
  id = ask(@bo, 418, want: [1]).text_at("id")
  expect_error(ask(@bo, 418, id, [2, 99]), 422, "no_post")
  expect ask(@bo, 418, id, [0]).status() == 400
  expect ask(@bo, 418, id, List.filled(21, 2)).status() == 400
  expect ask(@bo, 418, want: [1]).json_at("posts") == "[{rest(1)}]"
  id
}

fn Pair.confirm_first(self, id: Str) {
  expect_bundle(
    ask(@bo, 418, id, [1, 2]),
    [rest(2)],
    `{"urgent":[0,1,1],"routine":[0,0,0],"bytes":332}`,
  )

  kill()
  start([])
  expect_bundle(
    ask(@bo, 418, want: [1]),
    [rest(3)],
    `{"urgent":[0,0,0],"routine":[0,1,1],"bytes":332}`,
  )
}

fn Pair.want_without_headline(self) {
  @post("Clinic on Monday")
  @post("Radio check")
  expect_bundle(
    ask(@bo, 550, want: [4]),
    [@headline(4, summary_field + body_field)],
    `{"urgent":[0,1,1],"routine":[1,2,2],"bytes":1072}`,
  )
}

fn Pair.skip_long_body(self) {
  @post("Survey form", body: "b".repeat(5_000))
  expect_bundle(
    ask(@bo, 650, want: [6, 2]),
    [rest(2), @headline(6, summary_field)],
    `{"urgent":[0,1,1],"routine":[2,2,3],"bytes":6172}`,
  )
}

test "wanting each day's post doesn't hold back an urgent reply under a long thread"
    with scenarios {
  with_server(() => {
    pair = Pair { sita: admin(), bo: worker("bo") }
    for id in 1..=7 {
      (headline, priority) = if id < 7 {
        ("h".repeat(60), "routine")
      } else {
        ("Landslide", "urgent")
      }

      parent = if id > 1 { some(id - 1) } else { none }
      post_short(pair.sita, headline, priority, parent)
    }

    var last_bundle: Text? = none, days = List<Text>()
    for day in 1..=3 {
      pair.post("Day {day}")
      bundle = ask(pair.bo, 600, last_bundle, [7 + day])
      last_bundle = bundle.text_at("id")
      days.push(bundle.json_at("posts"))
    }

    expect days[0] == "[{[1, 2, 3, 8].map(id => pair.headline(id)).join(",")}]"
    expect days[1] == "[{[4, 5, 6, 9].map(id => pair.headline(id)).join(",")}]"
    expect days[2]
      == "[{pair.headline(7, `,"summary":"s"`)},{pair.headline(10, summary_field + body_field)}]"
  })
}

test "up to 20 posts can be wanted, and a request that's refused saves nothing" with scenarios {
  with_server(() => {
    _ = admin().post("/posts", draft("Hello"))
    bo = worker("bo")
    for want in [List.filled(21, 1), [1, 0], [-1]] {
      expect ask(bo, 1_000, want: want).status() == 400
    }

    for id in [2, Int.max_value()] { expect_error(ask(bo, 1_000, want: [1, id]), 422, "no_post") }
    expect_error(ask(bo, 1, "unknown", [2]), 404, "no_bundle")
    expect_error(ask(bo, 1, want: [2]), 422, "no_post")
    expect_error(ask(bo, 1, want: [1]), 422, "too_small")
    expect stored_rows("readers").is_empty()

    usual = ask(bo, 1_000).body
    expect ask(bo, 1_000, want: List.filled(20, 1)).body == usual
    expect bo.post("/bundles", `{"bytes":1000,"want":null}`).body == usual
  })
}

test "requests at the same time each get the posts that they want" with scenarios {
  with_server(() => {
    for headline in ["One", "Two", "Six"] { _ = admin().post("/posts", draft(headline)) }
    (ann, bo) = (worker("ann"), worker("bo"))
    replies = simulate(only: [], () => tasks.map_index(4, i => match i {
      0 => ask(bo, 170, want: [1])
      1 => ask(bo, 170, want: [2])
      2 => ask(bo, 170)
      else => ask(ann, 170)
    }))

    expect replies.map(reply => reply.int_at("posts.0.id")) == [1, 2, 3, 3]
    expect ask(bo, 100).json_at("waiting.routine") == "[3,3,3]"
    expect ask(bo, 100, replies[0].text_at("id")).json_at("waiting.routine") == "[2,3,3]"
  })
}
