// Helpers for the tests that run the real server on a simulated network, disk and clock.
import json
import server/scenarios { Reply, TestClient, anonymous, as_user, checkpoint, start }
import ./main

pub fn with_server(scene: fn()) {
  scenarios.run(main.main, settings: ["ADMIN_NAME=sita", "ADMIN_PASSWORD=sita password"], scene)
}

pub fn restart_with_admin(name: Str) {
  start(["ADMIN_NAME={name}", "ADMIN_PASSWORD={name} password"])
}

// Restarts with this ADMIN_NAME, and returns how many warnings about the admin that logs.
pub fn warnings_at_restart(name: Str) -> Int {
  since = checkpoint()
  restart_with_admin(name)
  since.log_lines().count(line => line.contains("WARNING") and line.contains("admin"))
}

pub fn send_login(name: Str, password: Str) -> Reply {
  anonymous().post("/login", json.object().put("name", name).put("password", password).finish())
}

pub fn log_in_as(name: Str) -> TestClient {
  as_user(name).with_login(send_login(name, "{name} password"))
}

pub fn id_of(name: Str) -> Text { send_login(name, "{name} password").text_at("id") }

pub fn admin() -> TestClient { log_in_as("sita") }

pub fn add_member(staff: TestClient, name: Str, role: Str) -> Reply {
  member = json.object().put("name", name).put("password", "{name} password").put("role", role)
  staff.post("/members", member.finish())
}

pub fn remove_member(staff: TestClient, id: Str) -> Reply { staff.delete("/members/{id}") }

pub fn set_password(staff: TestClient, id: Str, password: Str) -> Reply {
  staff.put("/members/{id}/password", json.object().put("password", password).finish())
}

pub fn is_outranked(reply: Reply) -> Bool {
  reply.status() == 403 and reply.text_at("error") == "outranked"
}

// Adds a worker to the team, and logs them in.
pub fn worker(name: Str) -> TestClient {
  expect add_member(admin(), name, "worker").status() == 201
  log_in_as(name)
}

data Draft is json.Json {
  parent: Int?,
  replaces: Int?,
  expires: Int?,
  priority: Text,
  headline: Text,
  summary: Text,
  body: Text,
}

// The body of a request to make a post.
pub fn draft(
  headline: Str,
  priority: Str = "routine",
  summary: Str = "In short.",
  body: Str = "At length.",
  parent: Int? = none,
  replaces: Int? = none,
  expires: Int? = none,
) -> Text {
  json.encode(Draft { parent, replaces, expires, priority, headline, summary, body })
}

// Makes a post whose summary is "s" and whose body is "b".
pub fn post_short(
  author: TestClient,
  headline: Str,
  priority: Str = "routine",
  parent: Int? = none,
  replaces: Int? = none,
) {
  expect author.post("/posts", draft(headline, priority, "s", "b", parent, replaces)).status()
    == 201
}

data BundleRequest is json.Json { bytes: Int, confirm: Text?, want: List<Int>? }

// Asks for a bundle, and may confirm an earlier one.
pub fn ask(
  reader: TestClient,
  bytes: Int,
  confirm: Str? = none,
  take want: List<Int>? = none,
) -> Reply {
  reader.post("/bundles", json.encode(BundleRequest { bytes, confirm, want }))
}

pub fn confirm_bundle(reader: TestClient, id: Str) -> Reply {
  reader.post("/bundles/{id}/confirm", "")
}

pub fn confirm(reader: TestClient, bundle: Reply) {
  expect confirm_bundle(reader, bundle.text_at("id")).status() == 204
}

pub fn withdraw(member: TestClient, id: Int) -> Reply { member.post("/posts/{id}/withdraw", "") }

// The time that's this far ahead, in Unix seconds.
pub fn seconds_in(time: Duration) -> Int { (Clock.now() + time).seconds() }

pub fn expect_error(reply: Reply, status: Int, code: Str) {
  expect reply.status() == status and reply.text_at("error") == code
}

// Fetches the entry for the whole of a post. Like any fetch, that earns this member its notice.
pub fn whole(member: TestClient, id: Int) -> Text {
  thread = member.get("/posts/{id}")
  thread.json_at("posts.{thread.int_at("posts.size") - 1}")
}

// The entry for a post's notice.
pub fn notice(id: Int, replaced_by: Int? = none) -> Text {
  replacement = if replaced_by is some(by) { ",\"replaced_by\":{by}" } else { "" }
  "\{\"id\":{id},\"withdrawn\":true{replacement}}"
}

pub const nothing_waiting = `{"urgent":[0,0,0],"routine":[0,0,0],"bytes":0}`

pub fn expect_bundle(bundle: Reply, posts: [Text], waiting: Str = nothing_waiting) {
  expect bundle.json_at("posts") == "[{posts.join(",")}]"
  expect bundle.json_at("waiting") == waiting
}
