// Why the sizes and counts that the packer works with are those of the JSON in wire.stet.
part of bundle

spec fn stand_for(candidates: [Candidate], posts: [Listing], held: [Holding]) -> Bool {
  candidates.size == posts.size and held.size == posts.size and every at, candidate in candidates {
    entry.stands_for(candidate, at + 1, posts[at], held[at], wire.goal(posts, held, at))
  }
}

proof fn coherence_agrees(
  candidates: [Candidate],
  posts: [Listing],
  held: [Holding],
  holdings: [Holding],
) {
  require stand_for(candidates, posts, held)
  claim choice.is_coherent(candidates, holdings)
    == (wire.has_parents(posts, held, holdings) and wire.was_waiting(posts, held, holdings))
}

// A bundle brings each reply's parent, so a headline that it leaves out is needed just as before.
proof fn still_needed(posts: [Listing], held: [Holding], holdings: [Holding], start: Int) {
  require wire.has_parents(posts, held, holdings) and 0 <= start <= posts.size
  claim every at in start..posts.size {
    wire.needs_headline(posts, holdings, at)
      == (wire.needs_headline(posts, held, at) and not has_headline(holdings, at))
  }

  decreases posts.size - start

  if start < posts.size { still_needed(posts, held, holdings, start + 1) }
}

// What a bundle leaves of one post is the same to the packer as on the wire.
proof fn rest_agrees(
  candidates: [Candidate],
  posts: [Listing],
  held: [Holding],
  holdings: [Holding],
  at: Int,
) {
  require stand_for(candidates, posts, held) and choice.is_coherent(candidates, holdings)
  require 0 <= at < posts.size

  spec candidate = candidates[at]
  claim wire.goal(posts, holdings, at) == candidate.goal
  claim (candidate.awaits_notice() and not holdings[at].has_marks)
    == wire.is_owed_notice(posts[at], holdings[at])

  still_needed(posts, held, holdings, at)
}

proof fn totals_agree(
  candidates: [Candidate],
  posts: [Listing],
  held: [Holding],
  holdings: [Holding],
  count: Int,
) {
  require stand_for(candidates, posts, held) and choice.is_coherent(candidates, holdings)
  require 0 <= count <= posts.size

  spec entries_size = wire.entries_json(posts, held, holdings, count).size
  claim choice.total_cost(candidates, holdings, count) == entries_size + min(entries_size, 1)
  claim waiting.bytes_missing(candidates, holdings, count)
    == wire.bytes_unsent(posts, holdings, count)
  claim waiting.notices_missing(candidates, holdings, count)
    == wire.notices_unsent(posts, holdings, count)
  claim every priority: Priority {
    every part: Depth {
      waiting.number_missing(candidates, holdings, priority, part, count)
        == wire.number_unsent(posts, holdings, priority, part, count)
    }
  }

  if count > 0 {
    totals_agree(candidates, posts, held, holdings, count - 1)
    rest_agrees(candidates, posts, held, holdings, count - 1)
  }
}

proof fn waiting_is_true(
  candidates: [Candidate],
  posts: [Listing],
  held: [Holding],
  holdings: [Holding],
  left: Waiting,
) {
  require stand_for(candidates, posts, held) and choice.is_coherent(candidates, holdings)
  require left.describes(candidates, holdings)
  claim left.to_json() == wire.waiting_json(posts, holdings)

  totals_agree(candidates, posts, held, holdings, posts.size)
}

proof fn size_is_room_taken(
  candidates: [Candidate],
  posts: [Listing],
  held: [Holding],
  holdings: [Holding],
) {
  require stand_for(candidates, posts, held) and choice.is_coherent(candidates, holdings)

  spec spare_comma = min(choice.total_cost(candidates, holdings, posts.size), 1)
  claim wire.bundle_size(posts, held, holdings)
    == fixed_size + choice.room_taken(candidates, holdings) - spare_comma

  totals_agree(candidates, posts, held, holdings, posts.size)
}

// A choice that costs nothing sends nothing.
proof fn free_is_empty(candidates: [Candidate], holdings: [Holding], count: Int) {
  require choice.are_reachable(candidates, holdings) and 0 <= count <= holdings.size
  claim choice.total_cost(candidates, holdings, count) >= 0
  claim (choice.total_cost(candidates, holdings, count) == 0)
    == every at in 0..count { holdings[at] == candidates[at].held }

  if count > 0 { free_is_empty(candidates, holdings, count - 1) }
}

// If an empty bundle fits, the packer allows just the bundles that are possible.
proof fn allowed_is_possible(
  candidates: [Candidate],
  posts: [Listing],
  held: [Holding],
  holdings: [Holding],
  max_bytes: Int,
) {
  require stand_for(candidates, posts, held)
  require fixed_size + waiting.width_waiting(candidates, held) <= max_bytes
  claim choice.is_allowed(candidates, holdings, max_bytes - fixed_size + 1)
    == wire.is_possible(posts, held, holdings, max_bytes)

  coherence_agrees(candidates, posts, held, holdings)
  if choice.is_coherent(candidates, holdings) {
    size_is_room_taken(candidates, posts, held, holdings)
    free_is_empty(candidates, holdings, posts.size)
    prove if choice.total_cost(candidates, holdings, posts.size) == 0 { holdings == held }
  }
}

proof fn empty_is_smallest(candidates: [Candidate], posts: [Listing], held: [Holding]) {
  require stand_for(candidates, posts, held)
  claim wire.bundle_size(posts, held, held) == fixed_size + waiting.width_waiting(candidates, held)
  claim every rival: List<Holding> {
    if wire.has_parents(posts, held, rival) and wire.was_waiting(posts, held, rival) {
      wire.bundle_size(posts, held, held) <= wire.bundle_size(posts, held, rival)
    }
  } by {
    size_is_room_taken(candidates, posts, held, rival)
    waiting.width_costs_less_than_parts(candidates, held, rival)
  }

  free_is_empty(candidates, held, posts.size)
}

proof fn urgency_agrees(candidates: [Candidate], posts: [Listing], held: [Holding]) {
  require stand_for(candidates, posts, held)
  claim every at in 0..posts.size {
    candidates[at].priority == wire.priority_of(posts[at])
      and choice.stands_alone(candidates, at) == wire.stands_alone(posts, held, at)
  }

  claim every holdings: List<Holding> {
    every other: List<Holding> {
      choice.has_notices_of(candidates, :urgent, holdings, other)
        == wire.has_urgent_notices_of(posts, held, holdings, other)
    }
  }
}

proof fn needs_agree(candidates: [Candidate], posts: [Listing], held: [Holding], count: Int) {
  require stand_for(candidates, posts, held) and 0 <= count <= posts.size
  claim every at in 0..count {
    every above in 0..posts.size {
      choice.needs_above(candidates, at, above) == wire.needs_above(posts, held, at, above)
    }
  }

  if count > 0 { needs_agree(candidates, posts, held, count - 1) }
}

proof fn urgent_threads_agree(candidates: [Candidate], posts: [Listing], held: [Holding]) {
  require stand_for(candidates, posts, held)
  claim every holdings: List<Holding> {
    every other: List<Holding> {
      choice.has_urgent_threads_of(candidates, holdings, other)
        == wire.has_urgent_threads_of(posts, held, holdings, other)
    }
  }

  needs_agree(candidates, posts, held, posts.size)
}

proof fn threads_are_whole(candidates: [Candidate], posts: [Listing], held: [Holding]) {
  require stand_for(candidates, posts, held)
  require every at, listing in posts {
    if wire.needs_headline(posts, held, at) and listing.post.parent is some(parent) { parent <= at }
  }

  claim choice.has_whole_threads(candidates)
}
