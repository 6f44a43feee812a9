// Why the numbers that say what's waiting never outgrow the room that was set aside for them.
part of waiting

// How many of the first `count` posts have this priority and lack this part.
spec fn number_missing(
  posts: [Candidate],
  depths: [Depth],
  priority: Priority,
  part: Depth,
  count: Int,
) -> Int {
  claim result >= 0

  if not (0 < count <= min(posts.size, depths.size)) { return 0 }
  is_missing = posts[count - 1].priority == priority and not depths[count - 1].includes(part)
  number_missing(posts, depths, priority, part, count - 1) + if is_missing { 1 } else { 0 }
}

spec fn bytes_missing(posts: [Candidate], depths: [Depth], count: Int) -> Int {
  claim result >= 0

  if not (0 < count <= min(posts.size, depths.size)) { return 0 }
  bytes_missing(posts, depths, count - 1) + posts[count - 1].sizes.between(depths[count - 1], :body)
}

spec fn Parts.describes(self, posts: [Candidate], depths: [Depth], priority: Priority) -> Bool {
  @headlines == number_missing(posts, depths, priority, :headline, posts.size)
    and @summaries == number_missing(posts, depths, priority, :summary, posts.size)
    and @bodies == number_missing(posts, depths, priority, :body, posts.size)
}

pub spec fn Waiting.describes(self, posts: [Candidate], depths: [Depth]) -> Bool {
  @urgent.describes(posts, depths, :urgent)
    and @routine.describes(posts, depths, :routine)
    and @bytes == bytes_missing(posts, depths, posts.size)
}

spec fn width(number: Int) -> Int { signed_decimal(number).size }
spec fn Parts.digits(self) -> Int { width(@headlines) + width(@summaries) + width(@bodies) }
pub spec fn Waiting.digits(self) -> Int { @urgent.digits() + @routine.digits() + width(@bytes) }

proof fn smaller_is_no_wider(small: Int, large: Int) {
  require 0 <= small <= large
  claim width(small) <= width(large)
  decreases small

  if small >= 10 { smaller_is_no_wider(small / 10, large / 10) }
}

proof fn fewer_are_missing(
  posts: [Candidate],
  held: [Depth],
  depths: [Depth],
  priority: Priority,
  part: Depth,
  count: Int,
) {
  require packing.is_within(held, depths) and count >= 0
  claim number_missing(posts, depths, priority, part, count)
    <= number_missing(posts, held, priority, part, count)
  claim width(number_missing(posts, depths, priority, part, count))
    <= width(number_missing(posts, held, priority, part, count))

  if count > 0 {
    fewer_are_missing(posts, held, depths, priority, part, count - 1)
  }

  smaller_is_no_wider(
    number_missing(posts, depths, priority, part, count),
    number_missing(posts, held, priority, part, count),
  )
}

pub proof fn less_is_waiting(
  posts: [Candidate],
  held: [Depth],
  depths: [Depth],
  before: Waiting,
  after: Waiting,
) {
  require packing.is_within(held, depths)
  require before.describes(posts, held) and after.describes(posts, depths)
  claim after.digits() <= before.digits()

  fewer_are_missing(posts, held, depths, :urgent, :headline, posts.size)
  fewer_are_missing(posts, held, depths, :urgent, :summary, posts.size)
  fewer_are_missing(posts, held, depths, :urgent, :body, posts.size)
  fewer_are_missing(posts, held, depths, :routine, :headline, posts.size)
  fewer_are_missing(posts, held, depths, :routine, :summary, posts.size)
  fewer_are_missing(posts, held, depths, :routine, :body, posts.size)
  smaller_is_no_wider(after.bytes, before.bytes)
}
