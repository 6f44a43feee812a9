// The route for fetching one whole post, outside any bundle.
import error
import server/http { Request, Response, SignedIn }
import server/verbs { Verbs }
import ./entry { Entry }
import ./holding { Depth, Holding }
import ./post { Listing, PostId }
import ./state { database, State }

pub fn add_routes(edit router: http.Router<Text>) {
  router.write("GET HEAD /posts/:id", fetch_and_record)
}

fn fetch_and_record(caller: SignedIn<Text>, request: Request, id: PostId) -> Response {
  now = Clock.now()
  (body, earned) = database.read(request, state => {
    thread = thread_for(state, caller.id, id, now)
    (thread_json(thread), notices_earned(thread))
  })

  // This is saved first, so that a crash can't leave the caller with a post and without its notice.
  if request.method == "GET" and not earned.is_empty() { record_sent_if_possible(caller, earned) }
  http.json(200, body)
}

// A post in the answer, and how much of it is sent.
data Fetched { id: PostId, listing: Listing, depth: Depth }

// Returns one whole post, after the headlines above it as far up as the first that the reader has.
fn thread_for(state: State, reader_id: Str, id: PostId, now: Moment) -> List<Fetched> {
  post = error.found(state.posts.get(id))
  (reader, view) = (state.reader(reader_id), state.view(reader_id, now))
  var thread: List<Fetched> = [Fetched { id, listing: view.listing(id, post), depth: :body }]
  for (above_id, above) in state.ancestors(post) {
    listing = view.listing(above_id, above)
    if reader.holding(reader_id, above_id, listing).has(:headline) { break }
    thread.push(Fetched { id: above_id, listing, depth: :headline })
  }

  thread.reverse()
  thread
}

fn thread_json(thread: [Fetched]) -> Text {
  entries =
    thread.map(each => Entry(each.id, each.listing, Holding(:nothing)).to_json(Holding(each.depth)))
  `{"posts":[` + entries.join(",") + "]}"
}

// The posts that the reader is being sent without marks for the first time.
fn notices_earned(thread: [Fetched]) -> List<PostId> {
  thread.filter_map(each => {
    if each.listing.status.is_withdrawn() or each.listing.was_sent_to_reader {
      none
    } else {
      each.id
    }
  })
}

// When nothing can be saved, a fetch is the only way left to read a warning, so it still answers.
fn record_sent_if_possible(caller: SignedIn<Text>, ids: [PostId]) {
  database.change(caller, (state, tx) => {
    tx.allow_when_full()
    state.record_sent(tx.user_id, ids)
  }) catch e {
    if e.status < 500 { fail e }
  }
}
