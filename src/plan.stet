// A bundle that's being filled, and the ways to add one post to it.
part of packing

type Plan { depths: List<Holding>, budget: Budget }

// The bytes that a bundle's posts have left, and the numbers that still have to be written in them.
type Budget { room: Int, waiting: Waiting }

fn Budget.is_enough(self) -> Bool { @waiting.digits() <= @room }

fn Budget.after_sending(self, post: Candidate, from: Holding, to: Holding) -> Budget {
  Budget {
    room: @room - (post.cost(to) - post.cost(from)),
    waiting: @waiting.after_sending(post, from, to),
  }
}

// Adds as much of one post's text as is waiting and fits.
fn Plan.add_text_that_fits(edit self, posts: [Candidate], at: Size) {
  proved require @is_sound(posts) and at < posts.size
  claim @extends(old self, posts)
  claim every rival: List<Holding> {
    if (old self).can_become(rival, posts) {
      has_text_of(at, @depths, rival)
        and if has_text_of(at, rival, @depths) { is_within(@depths, rival) }
    }
  }

  @add_thread_if_fits(posts, at)
  @add_part_if_fits(posts, at, :headline, :summary)
  @add_part_if_fits(posts, at, :summary, :body)
}

// Adds a post's headline and the missing ones above it, unless they don't all fit.
fn Plan.add_thread_if_fits(edit self, posts: [Candidate], at: Size) {
  proved require @is_sound(posts) and at < posts.size
  claim @extends(old self, posts)
  claim every later in at + 1..posts.size { @depths[later] == (old @depths)[later] }
  claim if not has_headline(@depths, at) or has_headline(old @depths, at) { @depths == old @depths }
  claim every rival: List<Holding> {
    if (old self).can_become(rival, posts) and has_headline(rival, at) {
      has_headline(@depths, at) and is_within(@depths, rival)
    }
  }

  prove every rival: List<Holding> {
    if @can_become(rival, posts) and has_headline(rival, at) { @has_room_for_thread(posts, at) }
  } by {
    rival_has_thread(posts, @depths, rival, at)
    thread_is_reachable(posts, @depths, at)
    less_takes_less(posts, with_thread(posts, @depths, at), rival)
  }

  if not posts[at].goal.has(:headline) { return }
  if @budget_after_thread(posts, at, @budget.room) is some(left) and left.is_enough() {
    @add_headlines_down_to(posts, at)
  }
}

// What would be left after a post's headline and the missing ones above it. It returns none as soon
// as they cost more than `room`, which saves walking the rest of a long thread.
fn Plan.budget_after_thread(self, posts: [Candidate], at: Size, room: Int) -> Budget? {
  proved require @is_sound(posts) and at < posts.size
  proved require has_headline(@depths, at) or posts[at].goal.has(:headline)
  spec thread = with_thread(posts, @depths, at)
  claim if result is some(budget) {
    budget.describes(posts, thread, @allowance(posts))
  } else {
    total_cost(posts, thread, posts.size) > total_cost(posts, @depths, posts.size) + room
  }

  if @depths[at].has(:headline) { return @budget }
  holding = posts[at].after_entry(:headline)
  proof thread_is_reachable(posts, @depths, at)
  proof waiting.digits_cost_less_than_parts(posts, @depths, above_thread(posts, @depths, at))
  proof one_post_changes(posts, above_thread(posts, @depths, at), at, holding)
  room_above = room - (posts[at].cost(holding) - posts[at].cost(@depths[at]))
  if room_above < 0 { return none }

  above = if posts[at].parent is some(parent) {
    // allow(may-not-terminate): a parent comes first, and posting limits how deep replies nest
    try @budget_after_thread(posts, parent, room_above)
  } else {
    @budget
  }

  above.after_sending(posts[at], @depths[at], holding)
}

// Adds the missing headlines from the top of a thread down to this post, until one doesn't fit.
fn Plan.add_headlines_down_to(edit self, posts: [Candidate], at: Size) {
  proved require @is_sound(posts) and at < posts.size
  proved require has_headline(@depths, at) or posts[at].goal.has(:headline)
  claim @extends(old self, posts)
  claim every later in at + 1..posts.size { @depths[later] == (old @depths)[later] }
  claim if (old self).has_room_for_thread(posts, at) {
    @depths == with_thread(posts, old @depths, at)
  }

  claim every rival: List<Holding> {
    if is_coherent(posts, rival) and is_within(old @depths, rival) and has_headline(rival, at) {
      is_within(@depths, rival)
    }
  }

  claim every rival: List<Holding> {
    if (old self).can_become(rival, posts) and has_thread_of(posts, at, rival, @depths) {
      is_within(@depths, rival) and has_thread_of(posts, at, @depths, rival)
    }
  }

  if @depths[at].has(:headline) {
    proof headline_has_thread(posts, @depths, at)
    return
  }

  proof thread_is_reachable(posts, @depths, at)
  proof less_takes_less(posts, above_thread(posts, @depths, at), with_thread(posts, @depths, at))
  if posts[at].parent is some(parent) {
    // allow(may-not-terminate): a parent comes first, and posting limits how deep replies nest
    @add_headlines_down_to(posts, parent)
    prove every rival: List<Holding> {
      if has_thread_of(posts, at, rival, @depths) { has_thread_of(posts, parent, rival, @depths) }
    }

    if not @depths[parent].has(:headline) { return }
  }

  spec above = self
  spec deeper = @depths.with_item_at(at, posts[at].after_entry(:headline))
  prove every rival: List<Holding> {
    if (old self).can_become(rival, posts) and has_thread_of(posts, at, rival, above.depths) {
      above.can_become(rival, posts)
    }
  }

  prove every rival: List<Holding> {
    if above.can_become(rival, posts) and has_headline(rival, at) {
      is_within(deeper, rival) and room_taken(posts, deeper) <= @allowance(posts)
    }
  } by {
    less_takes_less(posts, deeper, rival)
  }

  @deepen_if_fits(posts, at, posts[at].after_entry(:headline))
  prove needs_above(posts, at, at)
}

// Adds a post's summary or body, if that's the next part that's waiting and it fits.
fn Plan.add_part_if_fits(edit self, posts: [Candidate], at: Size, current: Depth, next: Depth) {
  proved require @is_sound(posts) and at < posts.size
  proved require current.includes(:headline) and Int(next) == Int(current) + 1

  spec is_next = (old @depths)[at].depth == current and posts[at].awaits(next)
  claim @extends(old self, posts)
  claim @depths == old @depths
    or (is_next and @depths == (old @depths).with_item_at(at, posts[at].after_entry(next)))
  claim every rival: List<Holding> {
    if is_next and (old self).can_become(rival, posts) and rival[at].has(next) {
      @depths[at].depth == next
    }
  }

  prove every rival: List<Holding> {
    if is_next and @can_become(rival, posts) and rival[at].has(next) {
      room_taken(posts, @depths.with_item_at(at, posts[at].after_entry(next))) <= @allowance(posts)
    }
  } by {
    less_takes_less(posts, @depths.with_item_at(at, posts[at].after_entry(next)), rival)
  }

  if @depths[at].depth == current and posts[at].awaits(next) {
    @deepen_if_fits(posts, at, posts[at].after_entry(next))
  }
}

fn Plan.deepen_if_fits(edit self, posts: [Candidate], at: Size, holding: Holding) {
  proved require @is_sound(posts) and at < posts.size and holding.includes(@depths[at])
  proved require posts[at].can_reach(holding)
  proved require if holding.has(:headline)
      and not @depths[at].has(:headline)
      and posts[at].parent is some(parent) {
    has_headline(@depths, parent)
  }

  spec deeper = (old @depths).with_item_at(at, holding)
  claim @extends(old self, posts)
  claim @depths == if room_taken(posts, deeper) <= @allowance(posts) { deeper } else { old @depths }

  proof one_post_changes(posts, @depths, at, holding)
  budget = @budget.after_sending(posts[at], @depths[at], holding)
  if budget.is_enough() {
    @depths[at] = holding
    @budget = budget
  }
}
