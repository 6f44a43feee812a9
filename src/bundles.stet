// The routes for catching up.
import error
import json { Json }
import runtime
import server/http { Request, Response, SignedIn }
import server/rules
import server/slots
import server/verbs { Verbs }
import ./bundle { Bundle }
import ./post { PostId }
import ./reader { Reader }
import ./state { database, State }

pub fn add_routes(edit router: http.Router<Text>) {
  router.write("POST /bundles", offer)
  router.write("POST /bundles/:id/confirm", confirm)
}

type Allowance = Int where 1 <= it <= 1_000_000
type Wanted = List<PostId> where it.size <= 20, "can have up to 20 ids"

// A reader can confirm their last bundle here, which saves a round trip.
data BundleRequest is Json { bytes: Allowance, confirm: Text?, want: Wanted? }

fn offer(caller: SignedIn<Text>, request: Request, asked: BundleRequest) -> Response {
  // The bundle that's saved and sent is the one that was packed for this caller and this request.
  claim before save_offer(_, _, confirmed, saved) {
    confirmed == asked.confirm and any pack_for(_, member_id, given, _) returned made {
      member_id == caller.id and given == asked and made == saved
    }
  }

  // Packing looks at the whole board, so it's done before the change, where it holds up no writer.
  // The bundle stays valid whatever is saved meanwhile, since `State.rules` lets posts and receipts
  // only be added. If one of its posts is withdrawn meanwhile, the next bundle has its notice.
  packed = with_room_to_pack(asked.bytes, () => {
    now = Clock.now()  // Posts may have expired during the wait.
    database.read(request, state => pack_for(state, caller.id, asked, now))
  })

  // This is safe to repeat, and a replayed response would leave out urgent posts that came since.
  database.write(request, rules.caller(caller).ignore_idempotency_key(), (state, tx) => {
    tx.allow_when_full()  // Reading may use the store's reserve once the board is full.
    save_offer(edit state, tx.user_id, asked.confirm, packed)
  })
}

// Waits until there's memory to pack in, so that a team who all ask at once take turns.
fn with_room_to_pack(bytes: Allowance, pack: fn() -> Bundle fails error.Error) -> Bundle {
  needed = bundle.memory_to_pack(database.state().posts.size(), bytes)

  // A full board takes half of the memory, and requests are stopped at three quarters. Most of what
  // lies between is left for offers, responses and the store's own work. A bundle that needs more
  // than this share is packed alone.
  share = (runtime.read(:memory_limit) else return pack()) / 16

  // The request's own time limit ends the wait.
  slots.run_when_free_by_size("packing", needed, share, forever, pack)
    else fail error.unavailable("there was no turn to pack a bundle", code: "busy")
}

fn pack_for(state: State, member_id: Str, asked: BundleRequest, now: Moment) -> Bundle {
  // It's packed from the whole board, for what this member has, and for the bytes and the posts
  // that they asked for.
  claim before bundle.pack(posts, held, max_bytes, wanted) {
    posts == state.board(member_id, now)
      and held == reader_after(state, member_id, asked.confirm).holdings(member_id, posts)
      and max_bytes == asked.bytes
      and wanted == (asked.want else [])
  }

  claim if succeeds { last bundle.pack returned packed and result == packed }

  posts = state.board(member_id, now)
  held = reader_after(state, member_id, asked.confirm).holdings(member_id, posts)
  wanted = asked.want else []
  for id in wanted {
    if id > posts.size {
      fail error.new(422, "There's no post {id}.", code: "no_post")
    }
  }

  bundle.pack(posts, held, asked.bytes, wanted) catch bundle.TooSmall { needed } {
    fail error.new(422, "Ask for at least {needed} bytes.", code: "too_small")
  }
}

// Saves the confirmation that came with a request and the bundle that answers it.
fn save_offer(edit state: State, member_id: Str, confirmed: Str?, packed: Bundle) -> Response {
  claim if succeeds {
    reader = state.reader(member_id)
    identical(result, http.json(200, packed.json))
      and reader.offered(packed.id) == some(packed.deliveries)
      and reader.has_gained(reader_after(old state, member_id, confirmed), [])
  }

  // Just the posts that it has without marks earn a notice, whether or not it's ever confirmed.
  claim if succeeds {
    every id: PostId {
      state.sent_to(member_id).has(id)
        == ((old state).sent_to(member_id).has(id)
          or packed.deliveries.any(
            each => each.post == id and each.receipt is :headline | :summary | :body
          ))
    }
  }

  var reader = reader_after(state, member_id, confirmed)
  reader.offer(packed.id, packed.deliveries) catch _ {
    fail error.new(409, "Ask for a smaller bundle.", code: "id_in_use")
  }

  state.readers.put(member_id, reader)
  unmarked = packed.deliveries.filter(each => each.receipt is :headline | :summary | :body)
  state.record_sent(member_id, unmarked.map(each => each.post))
  http.json(200, packed.json)
}

fn confirm(caller: SignedIn<Text>, request: Request, id: Str) -> Response {
  // This is safe to repeat too, and stored keys would take the memory that's left for reading.
  database.write(request, rules.caller(caller).ignore_idempotency_key(), (state, tx) => {
    state.readers.put(tx.user_id, reader_after(state, tx.user_id, id))
    tx.allow_when_full()
    http.empty(204)
  })
}

// Returns a member's record as it is once they've confirmed this bundle, if they named one.
fn reader_after(state: State, member_id: Str, confirmed: Str?) -> Reader {
  spec before = state.reader(member_id)
  claim if confirmed is some(id) and before.offered(id) is some(deliveries) {
    succeeds and result.has_gained(before, deliveries)
  } else if succeeds {
    result == before
  }

  var reader = state.reader(member_id)
  id = confirmed else return reader
  reader.confirm(id) catch _ {
    fail error.new(404, "You have no such bundle.", code: "no_bundle")
  }

  reader
}
