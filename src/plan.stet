// A bundle that's being filled, and the ways to add one post to it.
part of packing

type Plan { holdings: List<Holding>, budget: Budget }

// The bytes that a bundle's posts have left, and the numbers that still have to be written in them.
type Budget { room: Int, waiting: Waiting }

fn Budget.is_enough(self) -> Bool { @waiting.width() <= @room }

fn Budget.after_sending(self, post: Candidate, from: Holding, to: Holding) -> Budget {
  Budget {
    room: @room - (post.cost(to) - post.cost(from)),
    waiting: @waiting.after_sending(post, from, to),
  }
}

// Adds as much of one post's text as is waiting and fits.
fn Plan.add_text_that_fits(edit self, posts: [Candidate], at: Size) {
  proved require @is_sound(posts) and at < posts.size
  claim @extends(old self, posts)
  claim every rival: List<Holding> {
    if (old self).can_become(rival, posts) {
      has_text_of(at, @holdings, rival)
        and if has_text_of(at, rival, @holdings) { is_within(@holdings, rival) }
    }
  }

  @add_thread_if_fits(posts, at)
  @add_part_if_fits(posts, at, :headline, :summary)
  @add_part_if_fits(posts, at, :summary, :body)
}

// Adds a post's headline and the missing ones above it, unless they don't all fit.
fn Plan.add_thread_if_fits(edit self, posts: [Candidate], at: Size) {
  proved require @is_sound(posts) and at < posts.size
  claim @extends(old self, posts)
  claim every later in at + 1..posts.size { @holdings[later] == (old @holdings)[later] }
  claim if not has_headline(@holdings, at) or has_headline(old @holdings, at) {
    @holdings == old @holdings
  }

  claim every rival: List<Holding> {
    if (old self).can_become(rival, posts) and has_headline(rival, at) {
      has_headline(@holdings, at) and is_within(@holdings, rival)
    }
  }

  prove every rival: List<Holding> {
    if @can_become(rival, posts) and has_headline(rival, at) { @has_room_for_thread(posts, at) }
  } by {
    rival_has_thread(posts, @holdings, rival, at)
    thread_is_reachable(posts, @holdings, at)
    less_takes_less(posts, with_thread(posts, @holdings, at), rival)
  }

  if not posts[at].goal.has(:headline) { return }
  if @budget_after_thread(posts, at, @budget.room) is some(left) and left.is_enough() {
    @add_headlines_down_to(posts, at)
  }
}

// What would be left after a post's headline and the missing ones above it. It returns none as soon
// as they cost more than `room`, which saves walking the rest of a long thread.
fn Plan.budget_after_thread(self, posts: [Candidate], at: Size, room: Int) -> Budget? {
  proved require @is_sound(posts) and at < posts.size
  proved require has_headline(@holdings, at) or posts[at].goal.has(:headline)
  spec thread = with_thread(posts, @holdings, at)
  claim if result is some(budget) {
    budget.describes(posts, thread, @allowance(posts))
  } else {
    total_cost(posts, thread, posts.size) > total_cost(posts, @holdings, posts.size) + room
  }

  if @holdings[at].has(:headline) { return @budget }
  holding = posts[at].after_entry(:headline)
  proof thread_is_reachable(posts, @holdings, at)
  proof waiting.width_costs_less_than_parts(posts, @holdings, above_thread(posts, @holdings, at))
  proof one_post_changes(posts, above_thread(posts, @holdings, at), at, holding)
  room_above = room - (posts[at].cost(holding) - posts[at].cost(@holdings[at]))
  if room_above < 0 { return none }

  above = if posts[at].parent is some(parent) {
    // allow(may-not-terminate): a parent comes first, and posting limits how deep replies nest
    try @budget_after_thread(posts, parent, room_above)
  } else {
    @budget
  }

  above.after_sending(posts[at], @holdings[at], holding)
}

// Adds the missing headlines from the top of a thread down to this post, until one doesn't fit.
fn Plan.add_headlines_down_to(edit self, posts: [Candidate], at: Size) {
  proved require @is_sound(posts) and at < posts.size
  proved require has_headline(@holdings, at) or posts[at].goal.has(:headline)
  claim @extends(old self, posts)
  claim every later in at + 1..posts.size { @holdings[later] == (old @holdings)[later] }
  claim if (old self).has_room_for_thread(posts, at) {
    @holdings == with_thread(posts, old @holdings, at)
  }

  claim every rival: List<Holding> {
    if is_coherent(posts, rival) and is_within(old @holdings, rival) and has_headline(rival, at) {
      is_within(@holdings, rival)
    }
  }

  claim every rival: List<Holding> {
    if (old self).can_become(rival, posts) and has_thread_of(posts, at, rival, @holdings) {
      is_within(@holdings, rival) and has_thread_of(posts, at, @holdings, rival)
    }
  }

  if @holdings[at].has(:headline) {
    proof headline_has_thread(posts, @holdings, at)
    return
  }

  proof thread_is_reachable(posts, @holdings, at)
  proof less_takes_less(
    posts,
    above_thread(posts, @holdings, at),
    with_thread(posts, @holdings, at),
  )
  if posts[at].parent is some(parent) {
    // allow(may-not-terminate): a parent comes first, and posting limits how deep replies nest
    @add_headlines_down_to(posts, parent)
    prove every rival: List<Holding> {
      if has_thread_of(posts, at, rival, @holdings) {
        has_thread_of(posts, parent, rival, @holdings)
      }
    }

    if not @holdings[parent].has(:headline) { return }
  }

  spec above = self
  spec fuller = @holdings.with_item_at(at, posts[at].after_entry(:headline))
  prove every rival: List<Holding> {
    if (old self).can_become(rival, posts) and has_thread_of(posts, at, rival, above.holdings) {
      above.can_become(rival, posts)
    }
  }

  prove every rival: List<Holding> {
    if above.can_become(rival, posts) and has_headline(rival, at) {
      is_within(fuller, rival) and room_taken(posts, fuller) <= @allowance(posts)
    }
  } by {
    less_takes_less(posts, fuller, rival)
  }

  @add_if_fits(posts, at, posts[at].after_entry(:headline))
  prove needs_above(posts, at, at)
}

// Adds a post's summary or body, if that's the next part that's waiting and it fits.
fn Plan.add_part_if_fits(edit self, posts: [Candidate], at: Size, current: Depth, next: Depth) {
  proved require @is_sound(posts) and at < posts.size
  proved require current.includes(:headline) and Int(next) == Int(current) + 1

  spec is_next = (old @holdings)[at].depth == current and posts[at].awaits(next)
  claim @extends(old self, posts)
  claim @holdings == old @holdings
    or (is_next and @holdings == (old @holdings).with_item_at(at, posts[at].after_entry(next)))
  claim every rival: List<Holding> {
    if is_next and (old self).can_become(rival, posts) and rival[at].has(next) {
      @holdings[at].depth == next
    }
  }

  prove every rival: List<Holding> {
    if is_next and @can_become(rival, posts) and rival[at].has(next) {
      room_taken(posts, @holdings.with_item_at(at, posts[at].after_entry(next)))
        <= @allowance(posts)
    }
  } by {
    less_takes_less(posts, @holdings.with_item_at(at, posts[at].after_entry(next)), rival)
  }

  if @holdings[at].depth == current and posts[at].awaits(next) {
    @add_if_fits(posts, at, posts[at].after_entry(next))
  }
}

fn Plan.add_if_fits(edit self, posts: [Candidate], at: Size, holding: Holding) {
  proved require @is_sound(posts) and at < posts.size and holding.includes(@holdings[at])
  proved require posts[at].can_reach(holding)
  proved require if holding.has(:headline)
      and not @holdings[at].has(:headline)
      and posts[at].parent is some(parent) {
    has_headline(@holdings, parent)
  }

  spec fuller = (old @holdings).with_item_at(at, holding)
  claim @extends(old self, posts)
  claim @holdings
    == if room_taken(posts, fuller) <= @allowance(posts) { fuller } else { old @holdings }

  proof one_post_changes(posts, @holdings, at, holding)
  budget = @budget.after_sending(posts[at], @holdings[at], holding)
  if budget.is_enough() {
    @holdings[at] = holding
    @budget = budget
  }
}
