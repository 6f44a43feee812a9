// Fills the built server's memory with posts, and checks that the team can still read them.
import exec
import json
import tasks
import web
import ./harness { Draft, Wanted, add_member, ask, log_in, start }

// A routine post whose texts have this many Nepali characters.
fn draft_of(headline: Size, summary: Size, body: Size) -> Draft {
  Draft {
    parent: none,
    priority: "routine",
    headline: "क".repeat(headline),
    summary: "क".repeat(summary),
    body: "क".repeat(body),
  }
}

type Refusal = daily_limit | no_room

fn post_until_refused(author: web.Client, draft: Draft) -> Refusal {
  body = json.encode(draft)
  loop {
    match author.send("/posts", web.Request { method: "POST", body: :json(body) }).status() {
      some(201) => {}
      some(429) => return :daily_limit
      some(507) => return :no_room
      else => panic("a post got an unexpected answer")
    }
  }
}

// Adds one author after another. Each sends several posts at once, so that they share a disk sync.
fn fill_board(admin: web.Client, role: Str, draft: Draft) {
  for number in 0..1_000 {
    author = add_member(admin, "author {number}", role)
    if tasks.map_index(8, _ => post_until_refused(author, draft)).has(:no_room) { return }
  }

  panic("the server never filled up")
}

fn check_can_read(name: Str) {
  reader = log_in(name)
  first = ask(reader, Wanted { bytes: 300, confirm: none })
  if first.posts.first()?.id != 1 { panic("the urgent post didn't arrive") }

  next = ask(reader, Wanted { bytes: 1_000_000, confirm: first.id })
  if next.posts.is_empty() or next.posts[0].id == 1 { panic("the reader didn't move on") }
  _ = reader.post("/bundles/{next.id}/confirm", :empty)
}

// The workers all ask at once, this many times, and each gets the bundle that they get alone.
fn check_can_ask_together(team: [web.Client], bytes: Int, times: Size) {
  wanted = json.encode(Wanted { bytes, confirm: none })
  var rounds = List<List<List<u8>>>()
  for _ in 0..times {
    rounds.push(tasks.map(team, worker => worker.post("/bundles", :json(wanted)).body))
  }

  for at, worker in team {
    alone = worker.post("/bundles", :json(wanted)).body
    if rounds.any(round => round[at] != alone) { panic("asking together changed a bundle") }
  }
}

// Adds workers who wait at most 10 seconds for an answer.
fn add_team(admin: web.Client, size: Size) -> List<web.Client> {
  var team = List<web.Client>()
  for number in 0..size {
    team.push(web.Client { ..add_member(admin, "worker {number}", "worker"), timeout: 10s })
  }

  team
}

fn start_small_server(folder: Setting) -> exec.Child {
  start([
    exec.EnvVar { name: "STET_MEMORY", value: "128M" },
    exec.EnvVar { name: "STET_CORES", value: "4" },
    exec.EnvVar { name: "DATA", value: folder },
  ])
}

fn check_full_board(name: Setting, role: Str, draft: Draft) {
  Log.line("Filling a board: {name}")
  var server = start_small_server(name)
  ann = log_in("ann")
  for reader in ["bo", "cy"] { _ = add_member(ann, reader, "worker") }
  _ = ann.post("/posts", :json(json.encode(Draft { ..draft_of(5, 5, 5), priority: "urgent" })))
  team = add_team(ann, 30)
  fill_board(ann, role, draft)
  check_can_ask_together(team, 2_000, times: 5)
  for bytes in [250, 1_000_000] { check_can_ask_together(team, bytes, times: 1) }
  check_can_read("bo")

  _ = exec.stop(server, :kill, 0s)
  server = start_small_server(name)
  check_can_read("cy")
  _ = exec.stop(server, :kill, 0s)
}

fn main() {
  (headline, summary, body) = ("h".repeat(55), "s".repeat(205), "b".repeat(1_005))
  ordinary = Draft { parent: none, priority: "routine", headline, summary, body }
  check_full_board("ordinary", "worker", ordinary)

  longest = draft_of(200, 1_000, 20_000)
  check_full_board("longest-by-coordinators", "coordinator", longest)
  check_full_board("longest-by-admins", "admin", longest)
  check_full_board("longest-by-workers", "worker", longest)
  check_full_board("all-headline", "worker", draft_of(200, 1, 1))
}
