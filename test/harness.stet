// Starts and calls the built server, for the scripts here. Each runs in an empty folder, with the
// program's path in PROGRAM, a free port in PORT, and that port's address in URL.
import exec
import json { Json }
import settings
import tasks
import web

data Login is Json { name: Text, password: Text }
data Session is Json { token: Text }
data NewMember is Json { name: Text, password: Text, role: Text }

pub data Draft is Json {
  parent: Int?,
  priority: Text,
  headline: Text,
  summary: Text,
  body: Text,
  replaces: Int? = none,
}

pub data Entry is Json { id: Int, body: Text? }
pub data Bundle is Json { posts: List<Entry>, id: Text }
pub data BundleRequest is Json { bytes: Int, confirm: Text?, want: List<Int>? = none }

const password = "a long password"

// Starts the server with Ann as its admin, and waits until it says that it's ready.
pub fn start(more_settings: [exec.EnvVar] = []) -> exec.Child {
  program = settings.program("PROGRAM") else panic("PROGRAM isn't set")
  admin: List<exec.EnvVar> = [
    exec.EnvVar { name: "ADMIN_NAME", value: "ann" },
    exec.EnvVar { name: "ADMIN_PASSWORD", value: password },
  ]

  options = exec.Start {
    output: :pipe,
    error: :inherit,
    overrides: exec.any_environment(),
    settings: admin + more_settings,
  }

  :started(server) = exec.start(program, options) else panic("the server didn't start")
  if Exec.stream(server, :output)?.next() is none { panic("the server didn't start") }
  server
}

pub fn log_in(name: Str) -> web.Client {
  url = settings.url("URL") else panic("URL isn't set")
  var api = web.Client { site: web.site(url) }
  token = api.post_json<Session>("/login", json.encode(Login { name, password })).token
  api.auth = web.bearer_from_secret(copy token, url)
  api
}

// Adds a member to the team, and logs them in.
pub fn add_member(staff: web.Client, name: Str, role: Str) -> web.Client {
  _ = staff.post("/members", :json(json.encode(NewMember { name, password, role })))
  log_in(name)
}

pub fn ask(reader: web.Client, wanted: BundleRequest) -> Bundle {
  response = reader.post("/bundles", :json(json.encode(wanted)))
  if response.body.size > wanted.bytes { panic("a bundle is over its allowance") }
  response.parse_json<Bundle>()
}

const board_is_full = `{"error":"memory","message":"The board is full. Raise STET_MEMORY."}`

type Refusal = daily_limit | no_room

fn post_until_refused(author: web.Client, draft: Draft) -> Refusal {
  body = json.encode(draft)
  loop {
    :response(response) = author.send("/posts", web.Request { method: "POST", body: :json(body) })
      else panic("a post got no answer")
    match response.status {
      201 => {}
      429 => return :daily_limit
      507 if response.body == board_is_full.bytes => return :no_room
      else => panic("a post got an unexpected answer")
    }
  }
}

// Adds one author after another. Each sends several posts at once, so that they share a disk sync.
pub fn post_until_full(admin: web.Client, role: Str, draft: Draft) {
  for number in 0..1_000 {
    author = add_member(admin, "author {number}", role)
    if tasks.map_index(8, _ => post_until_refused(author, draft)).has(:no_room) { return }
  }

  panic("the server never filled up")
}

// Adds workers who wait at most 10 seconds for an answer.
pub fn add_team(admin: web.Client, size: Size) -> List<web.Client> {
  var team = List<web.Client>()
  for number in 0..size {
    team.push(web.Client { ..add_member(admin, "worker {number}", "worker"), timeout: 10s })
  }

  team
}

pub fn start_small_server(folder: Setting) -> exec.Child {
  start([
    exec.EnvVar { name: "STET_MEMORY", value: "128M" },
    exec.EnvVar { name: "STET_CORES", value: "4" },
    exec.EnvVar { name: "DATA", value: folder },
  ])
}
