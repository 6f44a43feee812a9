// A message board that packs a reader's unread posts into the bytes that their connection can bear.
// NOTES.md lists the rules that must always hold, and README.md says what checks each of them.

import cores
import settings
import system
import server/auth
import server/config
import server/http
import server/members
import server/saved_state
import ./accounts { Role }
import ./bundles
import ./capacity
import ./fetching
import ./posts
import ./state { database }

const store_options = saved_state.Options {
  members: accounts.member_options,
  // A worker whose signal dropped during a post may not be able to retry it for weeks.
  idempotency_key_ttl: 24h * 30,
}

fn add_routes(edit router: http.Router<Text>) {
  // Someone who isn't signed in can do nothing but log in.
  claim before http.Router.adds(_, route, _) {
    route.entry is :credential | :staff
      or route.text == "POST /login"
      or route.text == "GET /healthz"
  }

  accounts.add_routes(edit router)
  fetching.add_routes(edit router)
  posts.add_routes(edit router)
  bundles.add_routes(edit router)
  router.health("/healthz", () => true)
}

fn sign_in(request: http.SignInRequest) -> auth.SignIn<Text> {
  members.identify_caller(request, database.members())
}

pub fn main() {
  system.private_file_modes()  // so that this machine's other users can't read what it saves
  host = settings.host("HOST") else "127.0.0.1"
  port = settings.port("PORT") else 8080

  http_config = http.Config {
    max_body: 65_536,
    staff_role: Role.coordinator.rank,
    logged_params: ["id"],  // The log shows each write's :id, so it mustn't be a secret.
  }

  // Check the settings first, since opening the data may upgrade it, and that can't be undone.
  http_config.validate(host)
  with saved_state.Store = database.open(store_options), capacity.Capacity = capacity.Gauge() {
    accounts.add_admin_from_env()
    cores.each(config.core_count(port), _ => {
      http.serve(
        host,
        port,
        http_config,
        sign_in,
        http.coded_errors,
        add_routes,
        store: database.upkeep(),
      )
    })
  }
}
