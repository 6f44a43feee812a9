// The lemmas behind the claims of `choose`, and what they say of the packer's private types.
//
// Urgency is proved against a rival: any bundle that fits. While the rival has each headline that
// the plan chose, the plan stays within it, and so has room for whichever of the rival's headlines
// comes next.
part of packing

// This is what's left of `allowance` in a bundle that brings the reader to these holdings.
spec fn Budget.describes(self, posts: [Candidate], holdings: [Holding], allowance: Int) -> Bool {
  @room == allowance - total_cost(posts, holdings, posts.size)
    and @waiting.describes(posts, holdings)
}

spec fn Plan.is_sound(self, posts: [Candidate]) -> Bool {
  is_allowed(posts, @holdings, @allowance(posts))
    and @budget.waiting.describes(posts, @holdings)
    and has_whole_threads(posts)
    and every at, post in posts {
      if post.parent is some(parent) { parent < at }
    }
}

// The bytes that the plan started with.
spec fn Plan.allowance(self, posts: [Candidate]) -> Int {
  @budget.room + total_cost(posts, @holdings, posts.size)
}

// The plan has only grown, and has paid for all that it added.
spec fn Plan.extends(self, before: Plan, posts: [Candidate]) -> Bool {
  @is_sound(posts)
    and is_within(before.holdings, @holdings)
    and @allowance(posts) == before.allowance(posts)
}

spec fn Plan.can_become(self, rival: [Holding], posts: [Candidate]) -> Bool {
  is_within(@holdings, rival) and is_allowed(posts, rival, @allowance(posts))
}

spec fn are_turns(posts: [Candidate], turns: [Turn]) -> Bool {
  turns.size <= posts.size and every at, turn in turns {
    (turn is :urgent_alone) == stands_alone(posts, at)
      and (turn is :routine) == (posts[at].priority is :routine)
  }
}

// `holdings` has every headline of this turn that `other` has.
spec fn has_turn_of(turns: [Turn], turn: Turn, holdings: [Holding], other: [Holding]) -> Bool {
  has_turn_from(turns, turn, 0, holdings, other)
}

spec fn has_turn_from(
  turns: [Turn],
  turn: Turn,
  start: Int,
  holdings: [Holding],
  other: [Holding],
) -> Bool {
  every at in 0..turns.size {
    if at >= start and turns[at] == turn and has_headline(other, at) { has_headline(holdings, at) }
  }
}

spec fn Plan.has_room_for_thread(self, posts: [Candidate], at: Int) -> Bool {
  room_taken(posts, with_thread(posts, @holdings, at)) <= @allowance(posts)
}

proof fn nothing_new_costs_nothing(posts: [Candidate], holdings: [Holding], count: Int) {
  require holdings == posts.map(post => post.held) and 0 <= count <= posts.size
  claim total_cost(posts, holdings, count) == 0

  if count > 0 { nothing_new_costs_nothing(posts, holdings, count - 1) }
}

proof fn thread_is_reachable(posts: [Candidate], holdings: [Holding], at: Int) {
  require are_reachable(posts, holdings) and has_whole_threads(posts) and 0 <= at < posts.size
  require has_headline(holdings, at) or posts[at].goal.has(:headline)
  require every later, post in posts {
    if post.parent is some(parent) { parent < later }
  }

  claim are_reachable(posts, with_thread(posts, holdings, at))
  claim has_headline(holdings, at) or are_reachable(posts, above_thread(posts, holdings, at))
  decreases at

  if not has_headline(holdings, at) and posts[at].parent is some(parent) and parent < at {
    thread_is_reachable(posts, holdings, parent)
  }
}

proof fn headline_has_thread(posts: [Candidate], holdings: [Holding], at: Int) {
  require is_coherent(posts, holdings) and has_headline(holdings, at)
  claim every above in 0..posts.size {
    if needs_above(posts, at, above) { has_headline(holdings, above) }
  }

  decreases at

  if not posts[at].held.has(:headline) and posts[at].parent is some(parent) and parent < at {
    headline_has_thread(posts, holdings, parent)
  }
}

proof fn rival_has_thread(posts: [Candidate], holdings: [Holding], rival: [Holding], at: Int) {
  require is_coherent(posts, holdings) and is_coherent(posts, rival) and is_within(holdings, rival)
  require has_headline(rival, at)
  claim is_within(with_thread(posts, holdings, at), rival)
  decreases at

  if not has_headline(holdings, at) and posts[at].parent is some(parent) and parent < at {
    rival_has_thread(posts, holdings, rival, parent)
  }
}

// Leaving something out of a bundle never makes it larger, though the waiting numbers may widen.
pub proof fn less_takes_less(posts: [Candidate], less: [Holding], more: [Holding]) {
  require are_reachable(posts, less) and are_reachable(posts, more) and is_within(less, more)
  claim room_taken(posts, less) <= room_taken(posts, more)

  waiting.width_costs_less_than_parts(posts, less, more)
}
