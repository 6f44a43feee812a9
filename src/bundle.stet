// Writes a bundle: the posts that were chosen, what's still waiting, and the id that confirms it.
part proofs/bundle

import codec
import sha256
import server/store
import ./candidate { Candidate }
import ./choice { has_headline }
import ./entry { Entry }
import ./packing
import ./holding { Depth, Holding }
import ./post { Listing, PostId, Priority }
import ./receipt { Receipt }
import ./waiting { Waiting, waiting_after }
import ./wire { bundle_json }

// A post in a bundle, and what confirming that bundle records of it.
pub data Delivery { post: PostId, receipt: Receipt }
pub Delivery is store.Row { receipt as "depth" }

pub data Bundle { id: Text, deliveries: List<Delivery>, json: Text }

// Even a bundle with no posts would take `needed` bytes.
pub data TooSmall { needed: Int }

const opening = `{"posts":[`
const id_size = 8

// The bytes of a bundle that are neither posts nor the `width` of what's waiting.
const fixed_size =
  `{"posts":[],"waiting":{"urgent":[,,],"routine":[,,],"bytes":},"id":""}`.size + id_size

// A notice alone doesn't deliver a post.
pub spec fn delivers(deliveries: [Delivery], id: Int) -> Bool {
  any delivery in deliveries {
    delivery.post == id and delivery.receipt.depth.includes(:headline)
  }
}

// Each reply that's new to the reader comes with its parent, unless they already have that.
pub spec fn brings_parents(posts: [Listing], held: [Holding], deliveries: [Delivery]) -> Bool {
  every at, listing in posts {
    if listing.post.parent is some(parent)
        and delivers(deliveries, at + 1)
        and not has_headline(held, at) {
      delivers(deliveries, parent) or has_headline(held, parent - 1)
    }
  }
}

// How much of each post a reader has once they've confirmed these deliveries.
pub spec fn holdings_after(held: [Holding], deliveries: [Delivery]) -> [Holding] {
  claim result.size == held.size

  last = deliveries.last() else return held
  earlier = holdings_after(held, deliveries[..deliveries.size - 1])
  if last.post > held.size { return earlier }
  earlier.with_item_at(last.post - 1, earlier[last.post - 1].plus(last.receipt.holding()))
}

// A reader has the notice only of a post that's withdrawn.
fn has_true_notices(posts: [Listing], held: [Holding]) -> Bool {
  require held.size == posts.size

  every at, holding in held {
    Receipt(holding) is not :notice or posts[at].status.is_withdrawn()
  }
}

// `posts` is the whole board, from post 1 on, and `held` is how much of each the reader has.
// `wanted` lists the posts that they asked for, in the order that they gave.
pub fn pack(posts: [Listing], held: [Holding], max_bytes: Size, wanted: [PostId] = []) -> Bundle {
  require held.size == posts.size and wanted.all(id => id <= posts.size)
  require has_true_notices(posts, held)
  claim if succeeds { result.json.size <= max_bytes }
  claim if max_bytes >= 250 { succeeds }
  claim if succeeds { brings_parents(posts, held, result.deliveries) }

  // The JSON has just the text that a confirmation would mark as read, and says what that leaves.
  claim if succeeds {
    result.json == bundle_json(posts, held, holdings_after(held, result.deliveries), result.id)
      and result.deliveries.all(delivery => delivery.post <= posts.size)
  }

  // A confirmation marks only what was waiting, so it never skips a current post's text.
  claim if succeeds {
    wire.was_waiting(posts, held, holdings_after(held, result.deliveries))
  }

  // A post that has ended brings no text but a headline that a current reply needs.
  claim if succeeds {
    wire.has_no_stale_text(posts, held, holdings_after(held, result.deliveries))
  }

  // No urgent notice is left out for any text, nor an urgent headline for routine text. Nothing is
  // left out that could be added.
  claim if succeeds {
    after = holdings_after(held, result.deliveries)
    wire.puts_notices_first(posts, held, after, max_bytes)
      and wire.puts_urgent_first(posts, held, after, max_bytes)
      and wire.is_full(posts, held, after, max_bytes)
  }

  // Nothing else keeps out the start of a thread that's too long to reach its urgent reply.
  claim if succeeds {
    wire.starts_urgent_threads(posts, held, holdings_after(held, result.deliveries), max_bytes)
  }

  // Wanted posts come next, in order, and no summary or body of another post keeps one out.
  claim if succeeds {
    after = holdings_after(held, result.deliveries)
    wire.puts_wanted_next(posts, held, after, max_bytes, wanted)
      and wire.crowds_out_no_wanted(posts, held, after, max_bytes, wanted)
  }

  // It refuses only if no bundle at all would fit, and then asks for the size of an empty one.
  claim fails == (wire.bundle_size(posts, held, held) > max_bytes)
  claim if fails TooSmall { needed } { needed == wire.bundle_size(posts, held, held) }
  claim every rival: List<Holding> {
    if wire.is_possible(posts, held, rival, max_bytes) { succeeds }
  }

  backlog = Backlog(posts, held)
  holdings = backlog.choose(max_bytes, wanted)
  deliveries = deliveries_of(held, holdings)
  id = id_of(deliveries)
  Bundle { id, deliveries, json: backlog.to_json(holdings, id) }
}

// About how much memory `pack` takes. The JSON is counted several times, as it's copied to grow.
pub fn memory_to_pack(post_count: Size, max_bytes: Size) -> Size {
  post_count * 128 + max_bytes * 4
}

// The board as it stands for one reader. It keeps each post's sizes and not its Entry, since a
// large board leaves no room for a copy of its headlines.
type Backlog { posts: [Listing], held: [Holding], candidates: List<Candidate> }
  claim stand_for(@candidates, @posts, @held) and choice.has_whole_threads(@candidates)

fn Backlog.new(posts: [Listing], held: [Holding]) -> Backlog {
  proved require held.size == posts.size and has_true_notices(posts, held)
  claim result.posts == posts and result.held == held

  needed = needed_headlines(posts, held)
  candidates =
    List.filled_by(posts.size, at => Entry(at + 1, posts[at], held[at]).to_candidate(needed[at]))
  proof threads_are_whole(candidates, posts, held)
  Backlog { posts, held, candidates }
}

// Finds the headlines that the reader lacks and needs: each current post's, and those above it.
fn needed_headlines(posts: [Listing], held: [Holding]) -> List<Bool> {
  proved require held.size == posts.size
  claim result.size == posts.size
  claim every at in 0..posts.size { result[at] == wire.needs_headline(posts, held, at) }
  claim every at, listing in posts {
    if result[at] and listing.post.parent is some(parent) { parent <= at }
  }

  var needed = List.filled(posts.size, false)
  for at, listing in reverse posts {
    // The newer posts are settled, and each older one is marked if one of those needs it.
    invariant every done in at..posts.size {
      needed[done] == wire.needs_headline(posts, held, done)
    }

    invariant every left in 0..at {
      needed[left] == any reply in at..posts.size {
        posts[reply].post.parent is some(parent)
          and parent == left + 1
          and wire.needs_headline(posts, held, reply)
      }
    }

    needed[at] = not held[at].has(:headline) and (needed[at] or listing.status is :current)
    if needed[at] and listing.post.parent is some(parent) {
      if parent > at { panic("a reply comes after its parent") }
      needed[parent - 1] = true
    }
  }

  needed
}

// Returns how much of each post the reader will have once the bundle has arrived.
fn Backlog.choose(self, max_bytes: Size, wanted: [PostId]) -> List<Holding> {
  proved require wanted.all(id => id <= @posts.size)
  claim if succeeds { wire.is_possible(@posts, @held, result, max_bytes) }
  claim if succeeds { wire.puts_notices_first(@posts, @held, result, max_bytes) }
  claim if succeeds { wire.puts_urgent_first(@posts, @held, result, max_bytes) }
  claim if succeeds { wire.starts_urgent_threads(@posts, @held, result, max_bytes) }
  claim if succeeds {
    wire.puts_wanted_next(@posts, @held, result, max_bytes, wanted)
  }

  claim if succeeds {
    wire.crowds_out_no_wanted(@posts, @held, result, max_bytes, wanted)
  }

  claim if succeeds { wire.is_full(@posts, @held, result, max_bytes) }
  claim if max_bytes >= 250 { succeeds }
  claim fails == (wire.bundle_size(@posts, @held, @held) > max_bytes)
  claim if fails TooSmall { needed } { needed == wire.bundle_size(@posts, @held, @held) }
  claim every rival: List<Holding> {
    if wire.is_possible(@posts, @held, rival, max_bytes) { succeeds }
  }

  needed = fixed_size + waiting_after(@candidates, @held).width()
  proof empty_is_smallest(@candidates, @posts, @held)
  if max_bytes < needed { fail TooSmall { needed } }

  // Each entry pays for a comma, and the first doesn't need one.
  room = max_bytes - fixed_size + ",".size
  prove @candidates.map(candidate => candidate.held) == @held
  holdings = packing.choose(@candidates, room, wanted.map(id => id - 1))
  proof allowed_is_possible(@candidates, @posts, @held, holdings, max_bytes)
  proof urgency_agrees(@candidates, @posts, @held)
  proof urgent_threads_agree(@candidates, @posts, @held)

  // The room is exact, so the packer's claims cover every bundle whose JSON would fit.
  prove every rival: List<Holding> {
    if wire.is_possible(@posts, @held, rival, max_bytes) {
      choice.is_allowed(@candidates, rival, room)
    }
  }

  holdings
}

fn Backlog.to_json(self, holdings: [Holding], id: Str) -> Text {
  proved require wire.has_parents(@posts, @held, holdings)
    and wire.was_waiting(@posts, @held, holdings)
  claim result == bundle_json(@posts, @held, holdings, id)

  var json: Text = opening
  for at, listing in @posts {
    invariant json == opening.bytes + wire.entries_json(@posts, @held, holdings, at)

    if @held[at].includes(holdings[at]) { continue }
    if json.size > opening.size { json.push(',') }
    json.add(Entry(at + 1, listing, @held[at]).to_json(holdings[at]))
  }

  left = waiting_after(@candidates, holdings)
  proof waiting_is_true(@candidates, @posts, @held, holdings, left)

  // The id comes last, so a reader whose signal drops partway through has nothing to confirm.
  json + "],\"waiting\":{left.to_json()},\"id\":\"{id}\"}"
}

fn deliveries_of(held: [Holding], holdings: [Holding]) -> List<Delivery> {
  proved require choice.is_within(held, holdings)

  // Whatever text a receipt leaves out, the reader had already.
  proved require every at, holding in holdings {
    if holding.has_marks and holding.has(:summary) { holding.depth == held[at].depth }
  }

  claim holdings_after(held, result) == holdings
  claim result.all(delivery => delivery.post <= held.size)
  claim every at in 0..held.size {
    delivers(result, at + 1) == (holdings[at] != held[at] and holdings[at].has(:headline))
  }

  var deliveries = List<Delivery>()
  for at, holding in holdings {
    invariant holdings_after(held, deliveries) == holdings[..at] + held[at..]

    if holding != held[at] {
      deliveries.push(Delivery { post: at + 1, receipt: Receipt(holding) })
    }
  }

  deliveries
}

// The id depends only on the contents, so a bundle that's offered again keeps it.
fn id_of(deliveries: [Delivery]) -> Text {
  claim result.size == id_size

  var hash = sha256.Sha256.new()
  for delivery in deliveries { hash.add("{delivery.post} {delivery.receipt.hashed_as},") }
  codec.base64_url(hash.digest()).first_bytes(id_size)
}
