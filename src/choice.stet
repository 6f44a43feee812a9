// The terms that the packer's claims are written in. None of this runs. wire.stet says the same
// things of the stored posts, and proofs/bundle.stet shows that the two agree.
//
// A choice of bundle is a list of holdings: what the reader has of each post once it has arrived.
import ./candidate { Candidate }
import ./holding { Depth, Holding }
import ./post { Priority }
import ./waiting { width_waiting }

pub spec fn has_headline(holdings: [Holding], at: Int) -> Bool {
  0 <= at < holdings.size and holdings[at].has(:headline)
}

pub spec fn is_within(holdings: [Holding], other: [Holding]) -> Bool {
  holdings.size == other.size and every at, holding in holdings { other[at].includes(holding) }
}

// Which bundles may be chosen.

pub spec fn is_allowed(posts: [Candidate], holdings: [Holding], room: Int) -> Bool {
  is_coherent(posts, holdings) and room_taken(posts, holdings) <= room
}

// The reader keeps what they had, gets only what may be sent, and has the parent's headline for
// each new headline.
pub spec fn is_coherent(posts: [Candidate], holdings: [Holding]) -> Bool {
  are_reachable(posts, holdings) and every at, post in posts {
    if not post.held.has(:headline) and has_headline(holdings, at) and post.parent is some(parent) {
      has_headline(holdings, parent)
    }
  }
}

pub spec fn are_reachable(posts: [Candidate], holdings: [Holding]) -> Bool {
  holdings.size == posts.size and every at, post in posts { post.can_reach(holdings[at]) }
}

// The bytes that depend on what's chosen: the posts, and the numbers that say what's left waiting.
pub spec fn room_taken(posts: [Candidate], holdings: [Holding]) -> Int {
  total_cost(posts, holdings, posts.size) + width_waiting(posts, holdings)
}

// The bytes that the first `count` posts take, in a bundle that brings the reader to these
// holdings.
pub spec fn total_cost(posts: [Candidate], holdings: [Holding], count: Int) -> Int {
  if not (0 < count <= min(posts.size, holdings.size)) { return 0 }
  total_cost(posts, holdings, count - 1) + posts[count - 1].cost(holdings[count - 1])
}

// Threads.

// Each headline that's waiting has its parent's either held or waiting too.
pub spec fn has_whole_threads(posts: [Candidate]) -> Bool {
  every post in posts {
    if not post.held.has(:headline) and post.goal.has(:headline) and post.parent is some(parent) {
      parent < posts.size
        and (posts[parent].held.has(:headline) or posts[parent].goal.has(:headline))
    }
  }
}

// The post is urgent, and so is every headline that it needs above it.
pub spec fn stands_alone(posts: [Candidate], at: Int) -> Bool {
  decreases max(at, 0)

  if not (0 <= at < posts.size) or posts[at].priority is :routine { return false }
  parent = posts[at].parent else return true
  parent < at and (posts[parent].held.has(:headline) or stands_alone(posts, parent))
}

// The reader lacks this post's headline, and `above` is that post or one that they need above it.
pub spec fn needs_above(posts: [Candidate], at: Int, above: Int) -> Bool {
  decreases max(at, 0)

  if not (0 <= at < posts.size) or posts[at].held.has(:headline) { return false }
  above == at
    or (posts[at].parent is some(parent) and parent < at and needs_above(posts, parent, above))
}

// These holdings, with a post's headline and the missing ones above it.
pub spec fn with_thread(posts: [Candidate], holdings: [Holding], at: Int) -> [Holding] {
  claim is_within(holdings, result)
  claim every later in 0..holdings.size {
    if later > at { result[later] == holdings[later] }
  }

  claim if 0 <= at < posts.size and holdings.size == posts.size { has_headline(result, at) }
  decreases max(at, 0)

  if not (0 <= at < min(posts.size, holdings.size)) or has_headline(holdings, at) {
    return holdings
  }

  above = if posts[at].parent is some(parent) and parent < at {
    with_thread(posts, holdings, parent)
  } else {
    holdings
  }

  above.with_item_at(at, holdings[at].plus(posts[at].after_entry(:headline)))
}

// These holdings, with just the missing headlines above a post.
pub spec fn above_thread(posts: [Candidate], holdings: [Holding], at: Int) -> [Holding] {
  parent = posts.get(at)?.parent else return holdings
  with_thread(posts, holdings, parent)
}

// How two bundles compare. A name that ends in `_from` is for a pass that's partway done, and looks
// only at the posts from `start` on.

// `holdings` has every notice of this priority that `other` has.
pub spec fn has_notices_of(
  posts: [Candidate],
  priority: Priority,
  holdings: [Holding],
  other: [Holding],
) -> Bool {
  has_notices_from(posts, priority, 0, holdings, other)
}

pub spec fn has_notices_from(
  posts: [Candidate],
  priority: Priority,
  start: Int,
  holdings: [Holding],
  other: [Holding],
) -> Bool {
  holdings.size == posts.size and other.size == posts.size and every at, post in posts {
    if at >= start and post.owed_notice == priority and other[at].has_marks {
      holdings[at].has_marks
    }
  }
}

// `holdings` has every urgent headline that `other` has.
pub spec fn has_urgent_of(posts: [Candidate], holdings: [Holding], other: [Holding]) -> Bool {
  every at, post in posts {
    if post.priority is :urgent and has_headline(other, at) { has_headline(holdings, at) }
  }
}

// `holdings` has every headline that stands alone and that `other` has.
pub spec fn has_standalone_of(posts: [Candidate], holdings: [Holding], other: [Holding]) -> Bool {
  every at in 0..posts.size {
    if stands_alone(posts, at) and has_headline(other, at) { has_headline(holdings, at) }
  }
}

// `holdings` has every headline that this post needs and that `other` has.
pub spec fn has_thread_of(
  posts: [Candidate],
  at: Int,
  holdings: [Holding],
  other: [Holding],
) -> Bool {
  every above in 0..posts.size {
    if needs_above(posts, at, above) and has_headline(other, above) {
      has_headline(holdings, above)
    }
  }
}

// The same for each urgent post.
pub spec fn has_urgent_threads_of(
  posts: [Candidate],
  holdings: [Holding],
  other: [Holding],
) -> Bool {
  has_urgent_threads_from(posts, 0, holdings, other)
}

pub spec fn has_urgent_threads_from(
  posts: [Candidate],
  start: Int,
  holdings: [Holding],
  other: [Holding],
) -> Bool {
  every at, post in posts {
    if at >= start and post.priority is :urgent and post.goal.has(:headline) {
      has_thread_of(posts, at, holdings, other)
    }
  }
}

// `holdings` has this part of every post of this priority for which `other` has it.
pub spec fn has_part_of(
  posts: [Candidate],
  priority: Priority,
  part: Depth,
  holdings: [Holding],
  other: [Holding],
) -> Bool {
  holdings.size == posts.size and other.size == posts.size and every at, post in posts {
    if post.priority == priority and post.awaits(part) and other[at].has(part) {
      holdings[at].has(part)
    }
  }
}

// `holdings` has all the text of this post that `other` has.
pub spec fn has_text_of(at: Int, holdings: [Holding], other: [Holding]) -> Bool {
  0 <= at < min(holdings.size, other.size) and holdings[at].has(other[at].depth)
}

// The same for each of the first `count` wanted posts.
pub spec fn has_wanted_of(
  wanted: [Size],
  count: Int,
  holdings: [Holding],
  other: [Holding],
) -> Bool {
  every place, at in wanted {
    if place < count { has_text_of(at, holdings, other) }
  }
}

// `holdings` has all that `rival` has of each wanted post, up to the first of which it has more.
pub spec fn serves_wanted_first(
  wanted: [Size],
  count: Int,
  holdings: [Holding],
  rival: [Holding],
) -> Bool {
  every place, at in wanted {
    if place < count and has_wanted_of(wanted, place, rival, holdings) {
      has_text_of(at, holdings, rival)
    }
  }
}
