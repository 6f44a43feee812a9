// The routes for catching up.
import error
import json { Json }
import server/http { Request, Response, SignedIn }
import server/rules
import server/verbs { Verbs }
import ./bundle { Bundle }
import ./reader { Reader }
import ./state { database, State }

pub fn add_routes(edit router: http.Router<Text>) {
  router.write("POST /bundles", offer)
  router.write("POST /bundles/:id/confirm", confirm)
}

type Allowance = Int where 1 <= it <= 1_000_000

// A reader can confirm their last bundle here, which saves a round trip.
data Wanted is Json { bytes: Allowance, confirm: Text? }

fn offer(caller: SignedIn<Text>, request: Request, wanted: Wanted) -> Response {
  // Packing looks at the whole board, so it's done before the change, where it holds up no writer.
  // The bundle stays valid whatever is saved meanwhile, since posts and receipts are only added.
  packed = database.read(request, state => pack_for(state, caller.id, wanted))

  // This is safe to repeat, and a replayed response would leave out urgent posts that came since.
  database.write(request, rules.caller(caller).ignore_idempotency_key(), (state, tx) => {
    var reader = state.reader(tx.user_id)
    if wanted.confirm is some(id) { confirm_or_refuse(edit reader, id) }
    reader.offer(packed.id, packed.deliveries) catch _ {
      fail error.new(409, "Ask for a different number of bytes.", code: "id_in_use")
    }

    state.readers.put(tx.user_id, reader)
    tx.allow_when_full()  // Reading may use the store's reserve once the board is full.
    http.json(200, packed.json)
  })
}

fn pack_for(state: State, member_id: Str, wanted: Wanted) -> Bundle {
  var reader = state.reader(member_id)
  if wanted.confirm is some(id) { confirm_or_refuse(edit reader, id) }

  posts = state.posts.all().values()
  held = List.filled_by(posts.size, at => reader.depth_held(member_id, at + 1, posts[at]))
  bundle.pack(posts, held, wanted.bytes) catch bundle.TooSmall { needed } {
    fail error.new(422, "Ask for at least {needed} bytes.", code: "too_small")
  }
}

fn confirm(caller: SignedIn<Text>, request: Request, id: Str) -> Response {
  database.write(request, caller, (state, tx) => {
    var reader = state.reader(tx.user_id)
    confirm_or_refuse(edit reader, id)
    state.readers.put(tx.user_id, reader)
    tx.allow_when_full()
    http.empty(204)
  })
}

fn confirm_or_refuse(edit reader: Reader, id: Str) {
  reader.confirm(id) catch _ {
    fail error.new(404, "You have no such bundle.", code: "no_bundle")
  }
}
