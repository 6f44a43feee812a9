// What one member has received, and the bundles that they've been offered.
part proofs/reader

import server/store
import ./bundle { Delivery }
import ./holding { Holding }
import ./post { Listing, PostId }
import ./receipt { Receipt }

// A confirmation may come late or twice, so this many of each kind of bundle are remembered.
const remembered_bundles = 20

data Offer { id: Text, deliveries: List<Delivery> }

pub type Reader {
  received: List<Receipt>,    // by post, starting at post 1
  unconfirmed: List<Offer>,   // oldest first
  confirmed_ids: List<Text>,  // oldest first
}

pub Reader is store.Row, Equal

pub data UnknownBundle {}
pub data IdInUse {}

pub fn Reader.new() -> Reader { Reader { received: [], unconfirmed: [], confirmed_ids: [] } }

// How much of a post was in the bundles that they've confirmed.
fn Reader.receipt_of(self, post: PostId) -> Receipt { @received.get(post - 1) else :nothing }

// What this reader has of a post, given their member id. An author has the text of their own, and
// whoever withdrew a post knows its marks.
pub fn Reader.holding(self, member_id: Str, id: PostId, listing: Listing) -> Holding {
  receipt = @receipt_of(id)
  Holding {
    depth: if listing.post.author_id == member_id { :body } else { receipt.depth },
    has_marks: receipt.has_marks or listing.is_withdrawn_by_reader,
  }
}

// The same for the whole board, from post 1 on.
pub fn Reader.holdings(self, member_id: Str, posts: [Listing]) -> List<Holding> {
  claim result.size == posts.size and every at, listing in posts {
    receipt = @receipt_of(at + 1)
    is_author = listing.post.author_id == member_id
    result[at].has_marks
        == (receipt is :notice | :marked_headline or listing.is_withdrawn_by_reader)
      and result[at].depth == if is_author { :body } else { receipt.depth }
  }

  List.filled_by(posts.size, at => @holding(member_id, at + 1, posts[at]))
}

// The reader has at least as much of each post as they had before.
pub fn Reader.has_all_of(self, before: Reader) -> Bool {
  claim result == every post: PostId { @receipt_of(post).covers(before.receipt_of(post)) }

  every at, receipt in before.received { @receipt_of(at + 1).covers(receipt) }
}

// What a confirmation of this id would mark as received, if that bundle is still unconfirmed.
pub spec fn Reader.offered(self, id: Str) -> List<Delivery>? {
  at = try @unconfirmed.find_where(offer => offer.id == id)
  @unconfirmed[at].deliveries
}

// Remembers what was in a bundle, in case it's confirmed.
pub fn Reader.offer(edit self, id: Str, deliveries: [Delivery]) {
  claim @received == old @received and @confirmed_ids == old @confirmed_ids
  claim fails == (old self).is_id_taken(id, deliveries)
  claim if succeeds { @offered(id) is some(kept) and kept == deliveries } else { self == old self }
  claim every offer in @unconfirmed { offer.id == id or (old @unconfirmed).has(offer) }

  if @is_id_taken(id, deliveries) { fail IdInUse {} }
  @unconfirmed.retain(offer => offer.id != id)
  @unconfirmed.push(Offer { id, deliveries })
  if @unconfirmed.size > remembered_bundles { _ = @unconfirmed.remove(0) }
}

// An id is a short hash, so two bundles could share one. Confirming the first mustn't then mark the
// second, which may never have arrived.
fn Reader.is_id_taken(self, id: Str, deliveries: [Delivery]) -> Bool {
  @unconfirmed.any(offer => offer.id == id and offer.deliveries != deliveries)
    or (@confirmed_ids.has(id)
      and deliveries.any(each => not @receipt_of(each.post).covers(each.receipt)))
}

// The reader has what they had before, and these deliveries, and nothing else.
pub spec fn Reader.has_gained(self, before: Reader, deliveries: [Delivery]) -> Bool {
  deliveries.all(each => @receipt_of(each.post).covers(each.receipt)) and every post: PostId {
    @receipt_of(post).covers(before.receipt_of(post)) and every enough: Receipt {
      if enough.covers(before.receipt_of(post))
          and deliveries.all(each => each.post != post or enough.covers(each.receipt)) {
        enough.covers(@receipt_of(post))
      }
    }
  }
}

// Whatever the reader has gained was in one bundle that they were offered, and have now confirmed.
pub spec fn Reader.gained_by_confirming(self, before: Reader) -> Bool {
  @received == before.received or any id in @confirmed_ids {
    before.offered(id) is some(deliveries) and @has_gained(before, deliveries)
  }
}

// Marks what was in a bundle as received. Confirming it again changes nothing.
pub fn Reader.confirm(edit self, id: Str) {
  claim if (old self).offered(id) is some(deliveries) {
    succeeds and @has_gained(old self, deliveries) and @confirmed_ids.has(id)
  } else {
    self == old self and succeeds == @confirmed_ids.has(id)
  }

  claim @gained_by_confirming(old self)
  claim every offer in @unconfirmed { (old @unconfirmed).has(offer) }

  at = @unconfirmed.find_where(offer => offer.id == id) else {
    if @confirmed_ids.has(id) { return }
    fail UnknownBundle {}
  }

  offer = @unconfirmed.remove(at)
  for delivery in offer.deliveries { @receive(delivery) }

  @confirmed_ids.retain(each => each != id)
  @confirmed_ids.push(id)
  if @confirmed_ids.size > remembered_bundles { _ = @confirmed_ids.remove(0) }
}

fn Reader.receive(edit self, delivery: Delivery) {
  claim every post: PostId {
    was = (old self).receipt_of(post)
    @receipt_of(post) == if post == delivery.post { was.plus(delivery.receipt) } else { was }
  }

  // Bundles can be confirmed in any order, so a later one may have brought more of this post.
  receipt = @receipt_of(delivery.post).plus(delivery.receipt)
  @received.grow_to(delivery.post, :nothing)
  @received[delivery.post - 1] = receipt
}
