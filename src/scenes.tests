// Helpers for the tests that run the real server on a simulated network, disk and clock.
import json
import server/scenarios { TestClient, anonymous, as_user }
import ./main

pub fn with_server(scene: fn()) { scenarios.run(main.main, scene) }

pub fn worker(name: Str) -> TestClient {
  as_user(name).with_login(anonymous().post("/join", "name={name}&password={name}+password", :form))
}

// The body of a request to make a post.
pub fn draft(
  headline: Str,
  priority: Str = "routine",
  summary: Str = "In short.",
  body: Str = "At length.",
) -> Text {
  json.object()
    .put("priority", priority)
    .put("headline", headline)
    .put("summary", summary)
    .put("body", body)
    .finish()
}
