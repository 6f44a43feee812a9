// One worker's story of asking for the posts that he wants, to the byte. Each part goes on from the
// one before.
import server/scenarios { TestClient, kill, start }
import ./scenes {
  admin, ask, confirm_bundle, draft, expect_bundle, expect_error, with_server, worker,
}

data Team { sita: TestClient, bo: TestClient }

const summary_text = "s".repeat(100)
const body_text = "b".repeat(200)
const summary_field = ",\"summary\":\"{summary_text}\""
const body_field = ",\"body\":\"{body_text}\""

fn Team.post(self, headline: Str, priority: Str = "routine", body: Str = body_text) {
  expect @sita.post("/posts", draft(headline, priority, summary_text, body)).status() == 201
}

// The entry for a post's headline, followed by these other fields.
fn Team.headline(self, id: Int, more_fields: Str = "") -> Text {
  (fields, _) = @sita.get("/posts/{id}").json_at("posts.0").cut_text(`,"summary":`)
  "{fields}{more_fields}}"
}

fn summary(id: Int) -> Text { "\{\"id\":{id}{summary_field}}" }
fn rest(id: Int) -> Text { "\{\"id\":{id}{summary_field}{body_field}}" }

fn Team.confirm_headlines(self, bytes: Int, ids: [Int]) {
  bundle = ask(@bo, bytes)
  expect bundle.json_at("posts") == "[{ids.map(id => @headline(id)).join(",")}]"
  expect confirm_bundle(@bo, bundle.text_at("id")).status() == 204
}

fn Team.jump_the_queue(self) {
  @post("Pay day has moved")
  @post("Rice has come")
  @confirm_headlines(280, [1, 2])
  @post("River is rising", "urgent")
  @confirm_headlines(200, [3])

  expect_bundle(
    ask(@bo, 418, want: [1]),
    [rest(1)],
    `{"urgent":[0,1,1],"routine":[0,1,1],"bytes":664}`,
  )
  for bundle in [ask(@bo, 418), ask(@bo, 418, want: [])] {
    expect_bundle(bundle, [rest(3)], `{"urgent":[0,0,0],"routine":[0,2,2],"bytes":664}`)
  }
}

fn Team.fill_what_is_left(self) {
  expect_bundle(
    ask(@bo, 417, want: [1]),
    [summary(1), summary(3)],
    `{"urgent":[0,0,1],"routine":[0,1,2],"bytes":770}`,
  )
  expect_bundle(
    ask(@bo, 550, want: [1]),
    [rest(1), summary(3)],
    `{"urgent":[0,0,1],"routine":[0,1,1],"bytes":551}`,
  )
  expect_bundle(ask(@bo, 200, want: [1]), [], `{"urgent":[0,1,1],"routine":[0,2,2],"bytes":996}`)
}

fn Team.take_in_order(self) {
  waiting = `{"urgent":[0,1,1],"routine":[0,0,1],"bytes":551}`
  expect_bundle(ask(@bo, 600, want: [1, 2]), [rest(1), summary(2)], waiting)
  expect_bundle(ask(@bo, 600, want: [2, 1]), [summary(1), rest(2)], waiting)
  expect_bundle(ask(@bo, 600, want: [2, 2, 1]), [summary(1), rest(2)], waiting)
  expect ask(@bo, 2_000, want: [2, 1]).body == ask(@bo, 2_000).body
}

// Returns the id of the bundle that's still unconfirmed.
fn Team.be_refused(self) -> Text {
  id = ask(@bo, 418, want: [1]).text_at("id")
  expect_error(ask(@bo, 418, id, [2, 99]), 422, "no_post")
  expect ask(@bo, 418, id, [0]).status() == 400
  expect ask(@bo, 418, id, List.filled(21, 2)).status() == 400
  expect ask(@bo, 418, want: [1]).json_at("posts") == "[{rest(1)}]"
  id
}

fn Team.confirm_first(self, id: Str) {
  expect_bundle(
    ask(@bo, 418, id, [1, 2]),
    [rest(2)],
    `{"urgent":[0,1,1],"routine":[0,0,0],"bytes":332}`,
  )

  kill()
  start([])
  expect_bundle(
    ask(@bo, 418, want: [1]),
    [rest(3)],
    `{"urgent":[0,0,0],"routine":[0,1,1],"bytes":332}`,
  )
}

fn Team.want_without_headline(self) {
  @post("Clinic on Monday")
  @post("Radio check")
  expect_bundle(
    ask(@bo, 550, want: [4]),
    [@headline(4, summary_field + body_field)],
    `{"urgent":[0,1,1],"routine":[1,2,2],"bytes":1072}`,
  )
}

fn Team.skip_long_body(self) {
  @post("Survey form", body: "b".repeat(5_000))
  expect_bundle(
    ask(@bo, 650, want: [6, 2]),
    [rest(2), @headline(6, summary_field)],
    `{"urgent":[0,1,1],"routine":[2,2,3],"bytes":6172}`,
  )
}

test "a worker gets the posts that he wants" with scenarios {
  with_server(() => {
    team = Team { sita: admin(), bo: worker("bo") }
    team.jump_the_queue()
    team.fill_what_is_left()
    team.take_in_order()
    unconfirmed = team.be_refused()
    team.confirm_first(unconfirmed)
    team.want_without_headline()
    team.skip_long_body()
  })
}

test "wanting each day's post doesn't hold back an urgent reply under a long thread"
    with scenarios {
  with_server(() => {
    team = Team { sita: admin(), bo: worker("bo") }
    for id in 1..=7 {
      (headline, priority) = if id < 7 {
        ("h".repeat(60), "routine")
      } else {
        ("Landslide", "urgent")
      }

      parent = if id > 1 { some(id - 1) } else { none }
      _ = team.sita.post("/posts", draft(headline, priority, "s", "b", parent))
    }

    var last_bundle: Text? = none, days = List<Text>()
    for day in 1..=3 {
      team.post("Day {day}")
      bundle = ask(team.bo, 600, last_bundle, [7 + day])
      last_bundle = bundle.text_at("id")
      days.push(bundle.json_at("posts"))
    }

    expect days[0] == "[{[1, 2, 3, 8].map(id => team.headline(id)).join(",")}]"
    expect days[1] == "[{[4, 5, 6, 9].map(id => team.headline(id)).join(",")}]"
    expect days[2]
      == "[{team.headline(7, `,"summary":"s"`)},{team.headline(10, summary_field + body_field)}]"
  })
}
