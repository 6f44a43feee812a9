// Checks the built server, with real sockets and files. It runs in an empty folder, with the
// program's path in PROGRAM, a free port in PORT, and that port's address in URL.
import exec
import json { Json }
import settings
import unix
import web

data Login is Json { name: Text, password: Text }
data Session is Json { token: Text }
data Draft is Json { priority: Text, headline: Text, summary: Text, body: Text }
data Posted is Json { id: Int }

// Starts the server, and waits until it says that it's ready.
fn start() -> exec.Child {
  program = settings.program("PROGRAM") else panic("PROGRAM isn't set")
  options = exec.Start {
    output: :pipe,
    error: :inherit,
    overrides: exec.any_environment(),
    settings: [
      exec.EnvVar { name: "ADMIN_NAME", value: "ann" },
      exec.EnvVar { name: "ADMIN_PASSWORD", value: "a long password" },
    ],
  }

  :started(server) = exec.start(program, options) else panic("the server didn't start")
  if Exec.stream(server, :output)?.next() is none { panic("the server didn't start") }
  server
}

fn main() {
  url = settings.url("URL") else panic("URL isn't set")
  var api = web.Client { site: web.site(url) }, server = start()
  login = Login { name: "ann", password: "a long password" }
  token = api.post_json<Session>("/login", json.encode(login)).token
  api.auth = web.bearer_from_secret(copy token, url)
  draft = json.encode(Draft { priority: "urgent", headline: "a", summary: "b", body: "c" })
  _ = api.post_json<Posted>("/posts", draft)

  // The post is really on the disk.
  _ = exec.stop(server, :kill, 0s)
  server = start()
  if api.post_json<Posted>("/posts", draft).id != 2 { panic("the post is lost") }

  // On Windows, :term is a kill.
  stopped = exec.stop(server, :term, 10s)
  if stopped is not :exited(0) and Process.system() is not :windows {
    panic("the server didn't stop cleanly")
  }
}
