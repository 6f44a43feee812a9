// Writes a bundle: the posts that were chosen, what's still waiting, and the id that confirms it.
import codec
import sha256
import ./entry { Entry }
import ./packing { Candidate, has_headline }
import ./post { Depth, Post, PostId }
import ./waiting { waiting_after }

// A post in a bundle, and how much of it the reader has once that bundle has arrived.
pub data Delivery { post: PostId, depth: Depth }

pub data Bundle { id: Text, deliveries: List<Delivery>, json: Text }

// Even a bundle with no posts would take `needed` bytes.
pub data TooSmall { needed: Int }

const opening = `{"posts":[`
const id_size = 8

pub spec fn delivers(deliveries: [Delivery], id: Int) -> Bool {
  any delivery in deliveries { delivery.post == id }
}

// Each reply that's new to the reader comes with its parent, unless they already have that.
pub spec fn brings_parents(posts: [Frozen<Post>], held: [Depth], deliveries: [Delivery]) -> Bool {
  every at, post in posts {
    if post.parent is some(parent) and delivers(deliveries, at + 1) and not has_headline(held, at) {
      delivers(deliveries, parent) or has_headline(held, parent - 1)
    }
  }
}

// `posts` is the whole board, from post 1 on, and `held` is how much of each the reader has.
pub fn pack(posts: [Frozen<Post>], held: [Depth], max_bytes: Size) -> Bundle {
  require held.size == posts.size
  claim if succeeds { result.json.size <= max_bytes }
  claim if max_bytes >= 250 { succeeds }
  claim if succeeds { brings_parents(posts, held, result.deliveries) }

  entries = List.filled_by(posts.size, at => Entry(at + 1, posts[at], held[at]))
  candidates = entries.map(entry => entry.to_candidate())

  unread = waiting_after(candidates, held)
  needed = opening.size + closing(unread.to_json(), " ".repeat(id_size)).size
  if max_bytes < needed { fail TooSmall { needed } }

  // Each entry pays for a comma, and the first doesn't need one.
  depths = packing.choose(candidates, max_bytes - needed + unread.digits() + ",".size)

  var json: Text = opening, deliveries = List<Delivery>()
  for at, entry in entries {
    invariant json.size + min(deliveries.size, 1)
      == opening.size + packing.total_cost(candidates, depths, at)

    invariant every done in 0..at {
      held[done].includes(depths[done]) or delivers(deliveries, done + 1)
    }

    if entry.held.includes(depths[at]) { continue }
    if not deliveries.is_empty() { json.push(',') }
    json.add(entry.to_json(depths[at]))
    deliveries.push(Delivery { post: at + 1, depth: depths[at] })
  }

  id = id_of(deliveries)
  json.add(closing(waiting_after(candidates, depths).to_json(), id))
  Bundle { id, deliveries, json }
}

// The id comes last, so a reader whose signal drops partway through has nothing to confirm.
fn closing(numbers: Str, id: Str) -> Text { "],\"waiting\":{numbers},\"id\":\"{id}\"}" }

// The id depends only on the contents, so a bundle that's offered again keeps it.
fn id_of(deliveries: [Delivery]) -> Text {
  claim result.size <= id_size

  var hash = sha256.Sha256.new()
  for delivery in deliveries { hash.add("{delivery.post} {delivery.depth.name},") }
  codec.base64_url(hash.digest()).first_bytes(id_size)
}
