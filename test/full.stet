// Fills the built server's memory with posts, and checks that the team can still read them.
import exec
import json
import tasks
import web
import ./harness {
  Draft, BundleRequest, add_member, add_team, ask, post_until_full, log_in, start_small_server,
}

// A routine post whose texts have this many Nepali characters.
fn draft_of(headline: Size, summary: Size, body: Size) -> Draft {
  Draft {
    parent: none,
    priority: "routine",
    headline: "क".repeat(headline),
    summary: "क".repeat(summary),
    body: "क".repeat(body),
  }
}

fn check_can_read(name: Str) {
  reader = log_in(name)
  first = ask(reader, BundleRequest { bytes: 300, confirm: none })
  if first.posts.first()?.id != 1 { panic("the urgent post didn't arrive") }

  want = List.filled_by(20, at => at + 2)
  wanted = ask(reader, BundleRequest { bytes: 1_000_000, confirm: none, want })
  if not wanted.posts.any(post => post.id == 2 and post.body is not none) {
    panic("a wanted post didn't arrive")
  }

  next = ask(reader, BundleRequest { bytes: 1_000_000, confirm: first.id })
  if next.posts.is_empty() or next.posts[0].id == 1 { panic("the reader didn't move on") }
  _ = reader.post("/bundles/{next.id}/confirm", :empty)
}

// The workers all ask at once, this many times, and each gets the bundle that they get alone.
fn check_can_ask_together(team: [web.Client], bytes: Int, times: Size) {
  wanted = json.encode(BundleRequest { bytes, confirm: none })
  var rounds = List<List<List<u8>>>()
  for _ in 0..times {
    rounds.push(tasks.map(team, worker => worker.post("/bundles", :json(wanted)).body))
  }

  for at, worker in team {
    alone = worker.post("/bundles", :json(wanted)).body
    if rounds.any(round => round[at] != alone) { panic("asking together changed a bundle") }
  }
}

fn check_full_board(name: Setting, role: Str, draft: Draft) {
  Log.line("Filling a board: {name}")
  var server = start_small_server(name)
  ann = log_in("ann")
  for reader in ["bo", "cy"] { _ = add_member(ann, reader, "worker") }
  _ = ann.post("/posts", :json(json.encode(Draft { ..draft_of(5, 5, 5), priority: "urgent" })))
  team = add_team(ann, 30)
  post_until_full(ann, role, draft)
  check_can_ask_together(team, 2_000, times: 5)
  for bytes in [250, 1_000_000] { check_can_ask_together(team, bytes, times: 1) }
  check_can_read("bo")

  _ = exec.stop(server, :kill, 0s)
  server = start_small_server(name)
  check_can_read("cy")
  _ = exec.stop(server, :kill, 0s)
}

fn main() {
  (headline, summary, body) = ("h".repeat(55), "s".repeat(205), "b".repeat(1_005))
  ordinary = Draft { parent: none, priority: "routine", headline, summary, body }
  check_full_board("ordinary", "worker", ordinary)

  longest = draft_of(200, 1_000, 20_000)
  check_full_board("longest-by-coordinators", "coordinator", longest)
  check_full_board("longest-by-admins", "admin", longest)
  check_full_board("longest-by-workers", "worker", longest)
  check_full_board("all-headline", "worker", draft_of(200, 1, 1))
}
