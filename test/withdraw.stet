// Withdraws posts on a board that has filled the built server's memory, and checks who's told.
import exec
import json
import tasks
import web
import ./harness {
  Draft, BundleRequest, add_member, add_team, ask, post_until_full, log_in, start_small_server,
}

fn status_of(member: web.Client, path: Url, body: Str = "\{}") -> Int? {
  member.send(path, web.Request { method: "POST", body: :json(body) }).status()
}

// The workers all ask at once, and each bundle begins with the notice of post 1.
fn check_all_are_told(team: [web.Client], bytes: Int) {
  wanted = json.encode(BundleRequest { bytes, confirm: none })
  for bundle in tasks.map(team, worker => worker.post("/bundles", :json(wanted)).body) {
    if not bundle.starts_with(`{"posts":[{"id":1,"withdrawn":true}`) {
      panic("a worker wasn't told")
    }
  }
}

fn main() {
  var server = start_small_server("data")
  ann = log_in("ann")
  (bo, team) = (add_member(ann, "bo", "worker"), add_team(ann, 30))
  cy = add_member(ann, "cy", "worker")
  (headline, summary, body) = ("h".repeat(55), "s".repeat(205), "b".repeat(1_005))
  routine = Draft { parent: none, priority: "routine", headline, summary, body }
  _ = ann.post("/posts", :json(json.encode(Draft { ..routine, priority: "urgent" })))
  for worker in team {
    bundle = ask(worker, BundleRequest { bytes: 2_000, confirm: none })
    _ = worker.post("/bundles/{bundle.id}/confirm", :empty)
  }

  _ = bo.post("/posts", :json(json.encode(routine)))
  post_until_full(ann, "worker", routine)
  if status_of(ann, "/posts", json.encode(Draft { ..routine, replaces: 1 })) != 507 {
    panic("a full board took a replacement")
  }

  // Cy only fetches the post, and not until the board is full.
  if cy.get("/posts/1").body.contains("withdrawn") { panic("a refused post withdrew another") }
  if status_of(ann, "/posts/1/withdraw") != 204 { panic("the admin couldn't withdraw a post") }
  if status_of(bo, "/posts/2/withdraw") != 204 { panic("a worker couldn't withdraw their post") }
  told = team + [cy]
  for bytes in [2_000, 1_000_000] { check_all_are_told(told, bytes) }

  _ = exec.stop(server, :kill, 0s)
  server = start_small_server("data")
  check_all_are_told(told, 2_000)
  _ = exec.stop(server, :kill, 0s)
}
