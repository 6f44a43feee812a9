// What the waiting numbers count, and why the digits that a part saves never pay for that part.
part of waiting

// How many of the first `count` posts have this priority and lack this part.
pub spec fn number_missing(
  posts: [Candidate],
  depths: [Holding],
  priority: Priority,
  part: Depth,
  count: Int,
) -> Int {
  claim result >= 0

  if not (0 < count <= min(posts.size, depths.size)) { return 0 }
  post = posts[count - 1]
  is_missing = post.priority == priority and post.awaits(part) and not depths[count - 1].has(part)
  number_missing(posts, depths, priority, part, count - 1) + if is_missing { 1 } else { 0 }
}

pub spec fn notices_missing(posts: [Candidate], depths: [Holding], count: Int) -> Int {
  claim result >= 0

  if not (0 < count <= min(posts.size, depths.size)) { return 0 }
  is_missing = posts[count - 1].awaits_notice() and not depths[count - 1].has_marks
  notices_missing(posts, depths, count - 1) + if is_missing { 1 } else { 0 }
}

pub spec fn bytes_missing(posts: [Candidate], depths: [Holding], count: Int) -> Int {
  claim result >= 0

  if not (0 < count <= min(posts.size, depths.size)) { return 0 }
  post = posts[count - 1]
  bytes_missing(posts, depths, count - 1) + post.sizes.between(depths[count - 1], post.goal)
}

spec fn Parts.describes(self, posts: [Candidate], depths: [Holding], priority: Priority) -> Bool {
  @headlines == number_missing(posts, depths, priority, :headline, posts.size)
    and @summaries == number_missing(posts, depths, priority, :summary, posts.size)
    and @bodies == number_missing(posts, depths, priority, :body, posts.size)
}

pub spec fn Waiting.describes(self, posts: [Candidate], depths: [Holding]) -> Bool {
  @urgent.describes(posts, depths, :urgent)
    and @routine.describes(posts, depths, :routine)
    and @bytes == bytes_missing(posts, depths, posts.size)
    and @notices == notices_missing(posts, depths, posts.size)
}

spec fn width(number: Int) -> Int { signed_decimal(number).size }

spec fn notices_width(count: Int) -> Int {
  if count > 0 { notices_label.size + width(count) } else { 0 }
}

spec fn digits_missing(posts: [Candidate], depths: [Holding], priority: Priority) -> Int {
  width(number_missing(posts, depths, priority, :headline, posts.size))
    + width(number_missing(posts, depths, priority, :summary, posts.size))
    + width(number_missing(posts, depths, priority, :body, posts.size))
}

// The bytes that the numbers take, once the reader has each post to these depths.
pub spec fn digits_waiting(posts: [Candidate], depths: [Holding]) -> Int {
  digits_missing(posts, depths, :urgent)
    + digits_missing(posts, depths, :routine)
    + width(bytes_missing(posts, depths, posts.size))
    + notices_width(notices_missing(posts, depths, posts.size))
}

// Each total moves by just the share of the post that changed.
pub proof fn one_post_changes(posts: [Candidate], depths: [Holding], at: Int, holding: Holding) {
  require depths.size == posts.size and 0 <= at < posts.size and holding.includes(depths[at])

  spec post = posts[at]
  spec deeper = depths.with_item_at(at, holding)
  claim total_cost(posts, deeper, posts.size)
    == total_cost(posts, depths, posts.size) - post.cost(depths[at]) + post.cost(holding)
  claim bytes_missing(posts, deeper, posts.size)
    == bytes_missing(posts, depths, posts.size)
      - post.sizes.between(depths[at], post.goal)
      + post.sizes.between(holding, post.goal)
  spec is_told = post.awaits_notice() and holding.has_marks and not depths[at].has_marks
  claim notices_missing(posts, deeper, posts.size)
    == notices_missing(posts, depths, posts.size) - if is_told { 1 } else { 0 }
  claim every priority: Priority {
    every part: Depth {
      is_sent = post.priority == priority
        and post.awaits(part)
        and holding.has(part)
        and not depths[at].has(part)
      number_missing(posts, deeper, priority, part, posts.size)
        == number_missing(posts, depths, priority, part, posts.size) - if is_sent { 1 } else { 0 }
    }
  }
}

proof fn widens_slowly(small: Int, large: Int) {
  require 0 <= small <= large
  claim width(large) - width(small) <= (large - small + 9) / 10
  decreases large

  if large >= 10 { widens_slowly(small / 10, large / 10) }
}

// How many more of the first `count` posts lack this part at the lesser depths.
spec fn extra_missing(
  posts: [Candidate],
  less: [Holding],
  more: [Holding],
  priority: Priority,
  part: Depth,
  count: Int,
) -> Int {
  number_missing(posts, less, priority, part, count)
    - number_missing(posts, more, priority, part, count)
}

spec fn extra_parts(posts: [Candidate], less: [Holding], more: [Holding], count: Int) -> Int {
  extra_missing(posts, less, more, :urgent, :headline, count)
    + extra_missing(posts, less, more, :urgent, :summary, count)
    + extra_missing(posts, less, more, :urgent, :body, count)
    + extra_missing(posts, less, more, :routine, :headline, count)
    + extra_missing(posts, less, more, :routine, :summary, count)
    + extra_missing(posts, less, more, :routine, :body, count)
}

// Each part that's sent costs more than a digit of its count, and a digit for every ten bytes that
// it takes off the total. A notice pays for the label of its count as well.
proof fn parts_pay_for_digits(posts: [Candidate], less: [Holding], more: [Holding], count: Int) {
  require are_reachable(posts, less) and are_reachable(posts, more) and is_within(less, more)
  require 0 <= count <= posts.size

  spec extra_bytes = bytes_missing(posts, less, count) - bytes_missing(posts, more, count)
  spec extra_cost = total_cost(posts, more, count) - total_cost(posts, less, count)
  spec extra_notices = notices_missing(posts, less, count) - notices_missing(posts, more, count)
  claim 0
    <= extra_bytes
    <= 10 * (extra_cost - 3 * extra_parts(posts, less, more, count) - 14 * extra_notices)
  claim extra_bytes == 0 or extra_parts(posts, less, more, count) > 0 or extra_notices > 0
  claim extra_parts(posts, less, more, count) >= 0 and extra_notices >= 0

  if count > 0 { parts_pay_for_digits(posts, less, more, count - 1) }
}

proof fn counts_widen_slowly(
  posts: [Candidate],
  less: [Holding],
  more: [Holding],
  priority: Priority,
  part: Depth,
) {
  require is_within(less, more)

  spec larger = number_missing(posts, less, priority, part, posts.size)
  spec smaller = number_missing(posts, more, priority, part, posts.size)
  claim width(larger) - width(smaller) <= larger - smaller

  widens_slowly(smaller, larger)
}

pub proof fn digits_cost_less_than_parts(posts: [Candidate], less: [Holding], more: [Holding]) {
  require are_reachable(posts, less) and are_reachable(posts, more) and is_within(less, more)

  spec extra_cost = total_cost(posts, more, posts.size) - total_cost(posts, less, posts.size)
  claim digits_waiting(posts, less) - digits_waiting(posts, more) <= max(extra_cost - 1, 0)
  claim extra_cost >= 0

  parts_pay_for_digits(posts, less, more, posts.size)
  widens_slowly(notices_missing(posts, more, posts.size), notices_missing(posts, less, posts.size))
  widens_slowly(bytes_missing(posts, more, posts.size), bytes_missing(posts, less, posts.size))

  // Each of the six counts gains at most one digit for each part that's left out.
  counts_widen_slowly(posts, less, more, :urgent, :headline)
  counts_widen_slowly(posts, less, more, :urgent, :summary)
  counts_widen_slowly(posts, less, more, :urgent, :body)
  counts_widen_slowly(posts, less, more, :routine, :headline)
  counts_widen_slowly(posts, less, more, :routine, :summary)
  counts_widen_slowly(posts, less, more, :routine, :body)
}
