// The terms and lemmas behind the claims of `choose`. Urgency is proved against a rival: any bundle
// that fits. While the rival has each headline that the plan chose, the plan stays within it, and
// so has room for whichever of the rival's headlines comes next.
part of packing

pub spec fn is_within(depths: [Depth], other: [Depth]) -> Bool {
  depths.size == other.size and every at, depth in depths { other[at].includes(depth) }
}

spec fn Plan.is_sound(self, posts: [Candidate]) -> Bool {
  @room >= 0 and is_coherent(posts, @depths) and every at, post in posts {
    if post.parent is some(parent) { parent < at }
  }
}

// The bytes that the plan started with.
spec fn Plan.allowance(self, posts: [Candidate]) -> Int {
  @room + total_cost(posts, @depths, posts.size)
}

// The plan has only grown, and has paid for all that it added.
spec fn Plan.extends(self, before: Plan, posts: [Candidate]) -> Bool {
  @is_sound(posts)
    and is_within(before.depths, @depths)
    and @allowance(posts) == before.allowance(posts)
}

spec fn Plan.can_become(self, rival: [Depth], posts: [Candidate]) -> Bool {
  is_within(@depths, rival) and is_allowed(posts, rival, @allowance(posts))
}

spec fn are_turns(posts: [Candidate], turns: [Turn]) -> Bool {
  turns.size <= posts.size and every at, turn in turns {
    (turn is :urgent_alone) == stands_alone(posts, at)
      and (turn is :routine) == (posts[at].priority is :routine)
  }
}

// From `start` on, `depths` has every headline of this turn that `other` has.
spec fn has_turn_of(
  turns: [Turn],
  turn: Turn,
  start: Int,
  depths: [Depth],
  other: [Depth],
) -> Bool {
  every at in 0..turns.size {
    if at >= start and turns[at] == turn and has_headline(other, at) { has_headline(depths, at) }
  }
}

// The cost of a post's headline and the missing ones above it.
spec fn thread_cost(posts: [Candidate], depths: [Depth], at: Int) -> Int {
  claim result >= 0
  decreases max(at, 0)

  if not (0 <= at < posts.size) or has_headline(depths, at) { return 0 }
  above = if posts[at].parent is some(parent) and parent < at {
    thread_cost(posts, depths, parent)
  } else {
    0
  }

  above + posts[at].cost(:headline)
}

proof fn nothing_new_costs_nothing(posts: [Candidate], depths: [Depth], count: Int) {
  require depths == posts.map(post => post.held) and 0 <= count <= posts.size
  claim total_cost(posts, depths, count) == 0

  if count > 0 { nothing_new_costs_nothing(posts, depths, count - 1) }
}

proof fn rival_pays_for_thread(
  posts: [Candidate],
  depths: [Depth],
  rival: [Depth],
  at: Int,
  count: Int,
) {
  require is_coherent(posts, depths) and is_coherent(posts, rival) and is_within(depths, rival)
  require has_headline(rival, at) and at < count <= posts.size
  claim total_cost(posts, depths, count) + thread_cost(posts, depths, at)
    <= total_cost(posts, rival, count)
  decreases count

  if at < count - 1 {
    rival_pays_for_thread(posts, depths, rival, at, count - 1)
  } else if depths[at] is :nothing and posts[at].parent is some(parent) and parent < at {
    rival_pays_for_thread(posts, depths, rival, parent, at)
  }
}
