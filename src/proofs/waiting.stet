// What the waiting numbers count, and why the width that a part saves never pays for that part.
part of waiting

// How many of the first `count` posts have this priority and lack this part.
pub spec fn number_missing(
  posts: [Candidate],
  holdings: [Holding],
  priority: Priority,
  part: Depth,
  count: Int,
) -> Int {
  claim result >= 0

  if not (0 < count <= min(posts.size, holdings.size)) { return 0 }
  post = posts[count - 1]
  is_missing = post.priority == priority and post.awaits(part) and not holdings[count - 1].has(part)
  number_missing(posts, holdings, priority, part, count - 1) + if is_missing { 1 } else { 0 }
}

pub spec fn notices_missing(posts: [Candidate], holdings: [Holding], count: Int) -> Int {
  claim result >= 0

  if not (0 < count <= min(posts.size, holdings.size)) { return 0 }
  is_missing = posts[count - 1].awaits_notice() and not holdings[count - 1].has_marks
  notices_missing(posts, holdings, count - 1) + if is_missing { 1 } else { 0 }
}

pub spec fn bytes_missing(posts: [Candidate], holdings: [Holding], count: Int) -> Int {
  claim result >= 0

  if not (0 < count <= min(posts.size, holdings.size)) { return 0 }
  post = posts[count - 1]
  bytes_missing(posts, holdings, count - 1) + post.sizes.between(holdings[count - 1], post.goal)
}

spec fn Parts.describes(self, posts: [Candidate], holdings: [Holding], priority: Priority) -> Bool {
  @headlines == number_missing(posts, holdings, priority, :headline, posts.size)
    and @summaries == number_missing(posts, holdings, priority, :summary, posts.size)
    and @bodies == number_missing(posts, holdings, priority, :body, posts.size)
}

pub spec fn Waiting.describes(self, posts: [Candidate], holdings: [Holding]) -> Bool {
  @urgent.describes(posts, holdings, :urgent)
    and @routine.describes(posts, holdings, :routine)
    and @bytes == bytes_missing(posts, holdings, posts.size)
    and @notices == notices_missing(posts, holdings, posts.size)
}

spec fn width(number: Int) -> Int { signed_decimal(number).size }

spec fn notices_width(count: Int) -> Int {
  if count > 0 { notices_label.size + width(count) } else { 0 }
}

spec fn parts_width(posts: [Candidate], holdings: [Holding], priority: Priority) -> Int {
  width(number_missing(posts, holdings, priority, :headline, posts.size))
    + width(number_missing(posts, holdings, priority, :summary, posts.size))
    + width(number_missing(posts, holdings, priority, :body, posts.size))
}

// The bytes that the numbers take, once the reader has these holdings.
pub spec fn width_waiting(posts: [Candidate], holdings: [Holding]) -> Int {
  parts_width(posts, holdings, :urgent)
    + parts_width(posts, holdings, :routine)
    + width(bytes_missing(posts, holdings, posts.size))
    + notices_width(notices_missing(posts, holdings, posts.size))
}

// Each total moves by just the share of the post that changed.
pub proof fn one_post_changes(posts: [Candidate], holdings: [Holding], at: Int, holding: Holding) {
  require holdings.size == posts.size and 0 <= at < posts.size and holding.includes(holdings[at])

  spec post = posts[at]
  spec fuller = holdings.with_item_at(at, holding)
  claim total_cost(posts, fuller, posts.size)
    == total_cost(posts, holdings, posts.size) - post.cost(holdings[at]) + post.cost(holding)
  claim bytes_missing(posts, fuller, posts.size)
    == bytes_missing(posts, holdings, posts.size)
      - post.sizes.between(holdings[at], post.goal)
      + post.sizes.between(holding, post.goal)
  spec is_told = post.awaits_notice() and holding.has_marks and not holdings[at].has_marks
  claim notices_missing(posts, fuller, posts.size)
    == notices_missing(posts, holdings, posts.size) - if is_told { 1 } else { 0 }
  claim every priority: Priority {
    every part: Depth {
      is_sent = post.priority == priority
        and post.awaits(part)
        and holding.has(part)
        and not holdings[at].has(part)
      number_missing(posts, fuller, priority, part, posts.size)
        == number_missing(posts, holdings, priority, part, posts.size) - if is_sent { 1 } else { 0 }
    }
  }
}

proof fn widens_slowly(small: Int, large: Int) {
  require 0 <= small <= large
  claim width(large) - width(small) <= (large - small + 9) / 10
  decreases large

  if large >= 10 { widens_slowly(small / 10, large / 10) }
}

// How many more of the first `count` posts lack this part at the lesser holdings.
spec fn extra_missing(
  posts: [Candidate],
  less: [Holding],
  more: [Holding],
  priority: Priority,
  part: Depth,
  count: Int,
) -> Int {
  number_missing(posts, less, priority, part, count)
    - number_missing(posts, more, priority, part, count)
}

spec fn extra_parts(posts: [Candidate], less: [Holding], more: [Holding], count: Int) -> Int {
  extra_missing(posts, less, more, :urgent, :headline, count)
    + extra_missing(posts, less, more, :urgent, :summary, count)
    + extra_missing(posts, less, more, :urgent, :body, count)
    + extra_missing(posts, less, more, :routine, :headline, count)
    + extra_missing(posts, less, more, :routine, :summary, count)
    + extra_missing(posts, less, more, :routine, :body, count)
}

// Each part that's sent costs more than a digit of its count, and a digit for every ten bytes that
// it takes off the total. A notice pays for the label of its count as well.
proof fn parts_pay_for_width(posts: [Candidate], less: [Holding], more: [Holding], count: Int) {
  require are_reachable(posts, less) and are_reachable(posts, more) and is_within(less, more)
  require 0 <= count <= posts.size

  spec extra_bytes = bytes_missing(posts, less, count) - bytes_missing(posts, more, count)
  spec extra_cost = total_cost(posts, more, count) - total_cost(posts, less, count)
  spec extra_notices = notices_missing(posts, less, count) - notices_missing(posts, more, count)
  claim 0
    <= extra_bytes
    <= 10 * (extra_cost - 3 * extra_parts(posts, less, more, count) - 14 * extra_notices)
  claim extra_bytes == 0 or extra_parts(posts, less, more, count) > 0 or extra_notices > 0
  claim extra_parts(posts, less, more, count) >= 0 and extra_notices >= 0

  if count > 0 { parts_pay_for_width(posts, less, more, count - 1) }
}

proof fn counts_widen_slowly(
  posts: [Candidate],
  less: [Holding],
  more: [Holding],
  priority: Priority,
  part: Depth,
) {
  require is_within(less, more)

  spec larger = number_missing(posts, less, priority, part, posts.size)
  spec smaller = number_missing(posts, more, priority, part, posts.size)
  claim width(larger) - width(smaller) <= larger - smaller

  widens_slowly(smaller, larger)
}

pub proof fn width_costs_less_than_parts(posts: [Candidate], less: [Holding], more: [Holding]) {
  require are_reachable(posts, less) and are_reachable(posts, more) and is_within(less, more)

  spec extra_cost = total_cost(posts, more, posts.size) - total_cost(posts, less, posts.size)
  claim width_waiting(posts, less) - width_waiting(posts, more) <= max(extra_cost - 1, 0)
  claim extra_cost >= 0

  parts_pay_for_width(posts, less, more, posts.size)
  widens_slowly(notices_missing(posts, more, posts.size), notices_missing(posts, less, posts.size))
  widens_slowly(bytes_missing(posts, more, posts.size), bytes_missing(posts, less, posts.size))

  // Each of the six counts gains at most one digit for each part that's left out.
  counts_widen_slowly(posts, less, more, :urgent, :headline)
  counts_widen_slowly(posts, less, more, :urgent, :summary)
  counts_widen_slowly(posts, less, more, :urgent, :body)
  counts_widen_slowly(posts, less, more, :routine, :headline)
  counts_widen_slowly(posts, less, more, :routine, :summary)
  counts_widen_slowly(posts, less, more, :routine, :body)
}
