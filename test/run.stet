// Checks the built server, with real sockets and files. It runs in an empty folder, with the
// program's path in PROGRAM, a free port in PORT, and that port's address in URL.
import exec
import json { Json }
import settings
import unix
import web

data Login is Json { name: Text, password: Text }
data Session is Json { token: Text }
data Draft is Json { parent: Int, priority: Text, headline: Text, summary: Text, body: Text }
data Posted is Json { id: Int }
data Entry is Json { id: Int, body: Text? }
data Bundle is Json { posts: List<Entry>, id: Text }
data Thread is Json { posts: List<Entry> }
data Wanted is Json { bytes: Int, confirm: Text? }

// The most that one member can post in a day, and the last post of the longest thread.
const post_count = 1_000
const deepest_post = 501

// Starts the server, and waits until it says that it's ready.
fn start() -> exec.Child {
  program = settings.program("PROGRAM") else panic("PROGRAM isn't set")
  options = exec.Start {
    output: :pipe,
    error: :inherit,
    overrides: exec.any_environment(),
    settings: [
      exec.EnvVar { name: "ADMIN_NAME", value: "ann" },
      exec.EnvVar { name: "ADMIN_PASSWORD", value: "a long password" },
    ],
  }

  :started(server) = exec.start(program, options) else panic("the server didn't start")
  if Exec.stream(server, :output)?.next() is none { panic("the server didn't start") }
  server
}

fn log_in(name: Str) -> web.Client {
  url = settings.url("URL") else panic("URL isn't set")
  var api = web.Client { site: web.site(url) }
  login = Login { name, password: "a long password" }
  token = api.post_json<Session>("/login", json.encode(login)).token
  api.auth = web.bearer_from_secret(copy token, url)
  api
}

// Makes a day's worth of the longest posts, in the deepest thread.
fn fill_board(author: web.Client) {
  // The first is the largest request too, since each character is sent as its longest escape.
  escape = `\ud83c\udf27`
  first: Text = `{"priority":"routine","headline":"`
    + escape.repeat(200)
    + `","summary":"`
    + escape.repeat(1_000)
    + `","body":"`
    + escape.repeat(20_000)
    + `"}`
  _ = author.post_json<Posted>("/posts", first)

  for id in 2..=post_count {
    reply = Draft {
      parent: min(id, deepest_post) - 1,
      priority: if id < deepest_post { "routine" } else { "urgent" },
      headline: "🌧".repeat(200),
      summary: "🌧".repeat(1_000),
      body: "🌧".repeat(20_000),
    }

    _ = author.post_json<Posted>("/posts", json.encode(reply))
  }
}

fn ask(reader: web.Client, wanted: Wanted) -> Bundle {
  response = reader.post("/bundles", :json(json.encode(wanted)))
  if response.body.size > wanted.bytes { panic("a bundle is over its allowance") }
  response.parse_json<Bundle>()
}

fn main() {
  var server = start()
  ann = log_in("ann")
  _ = ann.post("/members", :json(`{"name":"bo","password":"a long password","role":"worker"}`))
  fill_board(ann)

  var bundle = ask(log_in("bo"), Wanted { bytes: 2_000, confirm: none })
  if bundle.posts.map(post => post.id) != [1, 2] { panic("the thread wasn't started at its top") }

  // The posts and that offer are really on the disk.
  _ = exec.stop(server, :kill, 0s)
  server = start()
  bo = log_in("bo")
  if bo.get_json<Thread>("/posts/{post_count}").posts.size != deepest_post {
    panic("the thread is incomplete")
  }

  var whole_posts = List<Int>()
  while not bundle.posts.is_empty() {
    bundle = ask(bo, Wanted { bytes: 1_000_000, confirm: bundle.id })
    for post in bundle.posts {
      if post.body == "🌧".repeat(20_000) { whole_posts.push(post.id) }
    }
  }

  if whole_posts.sorted() != List.filled_by(post_count, at => at + 1) {
    panic("a body didn't arrive exactly once")
  }

  // On Windows, :term is a kill.
  stopped = exec.stop(server, :term, 10s)
  if stopped is not :exited(0) and Process.system() is not :windows {
    panic("the server didn't stop cleanly")
  }
}
