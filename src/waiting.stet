// The numbers at the end of a bundle, which say what the reader still lacks.
part proofs/waiting

import ./candidate { Candidate }
import ./choice { is_within, are_reachable, total_cost }
import ./holding { Depth, Holding }
import ./post { Priority }

// `bytes` is what all that's waiting would add to a bundle.
pub data Waiting { urgent: Parts, routine: Parts, bytes: Int, notices: Int }
pub data Parts { headlines: Int, summaries: Int, bodies: Int }

// Counts what the reader will still lack once they have these holdings.
pub fn waiting_after(posts: [Candidate], holdings: [Holding]) -> Waiting {
  require holdings.size == posts.size
  claim result.describes(posts, holdings)

  var bytes = 0, notices = 0
  for at, post in posts {
    bytes += post.sizes.between(holdings[at], post.goal)
    if post.awaits_notice() and not holdings[at].has_marks { notices += 1 }
  }

  Waiting {
    urgent: missing_parts(posts, holdings, :urgent),
    routine: missing_parts(posts, holdings, :routine),
    bytes,
    notices,
  }
}

fn missing_parts(posts: [Candidate], holdings: [Holding], priority: Priority) -> Parts {
  Parts {
    headlines: count_missing(posts, holdings, priority, :headline),
    summaries: count_missing(posts, holdings, priority, :summary),
    bodies: count_missing(posts, holdings, priority, :body),
  }
}

fn count_missing(posts: [Candidate], holdings: [Holding], priority: Priority, part: Depth) -> Int {
  require holdings.size == posts.size
  claim result == number_missing(posts, holdings, priority, part, posts.size)

  var count = 0
  for at, post in posts {
    if post.priority == priority and post.awaits(part) and not holdings[at].has(part) { count += 1 }
  }

  count
}

// What's waiting once a post goes from one holding to a larger one.
pub fn Waiting.after_sending(self, post: Candidate, from: Holding, to: Holding) -> Waiting {
  bytes = @bytes - post.sizes.between(from, post.goal) + post.sizes.between(to, post.goal)
  is_told = post.awaits_notice() and to.has_marks and not from.has_marks
  notices = if is_told { @notices - 1 } else { @notices }
  match post.priority {
    :urgent => Waiting { ..self, urgent: @urgent.after_sending(post, from, to), bytes, notices }
    :routine => Waiting { ..self, routine: @routine.after_sending(post, from, to), bytes, notices }
  }
}

fn Parts.after_sending(self, post: Candidate, from: Holding, to: Holding) -> Parts {
  Parts {
    headlines: @headlines - count_sent(post, :headline, from, to),
    summaries: @summaries - count_sent(post, :summary, from, to),
    bodies: @bodies - count_sent(post, :body, from, to),
  }
}

fn count_sent(post: Candidate, part: Depth, from: Holding, to: Holding) -> Int {
  if post.awaits(part) and to.has(part) and not from.has(part) { 1 } else { 0 }
}

const notices_label = `,"notices":`

// The bytes that the numbers take in a bundle. That includes the label of `notices`, which is left
// out along with its number if there are none.
pub fn Waiting.width(self) -> Int {
  notices = if @notices > 0 { notices_label.size + count_digits(@notices) } else { 0 }
  @urgent.width() + @routine.width() + count_digits(@bytes) + notices
}

fn Parts.width(self) -> Int {
  count_digits(@headlines) + count_digits(@summaries) + count_digits(@bodies)
}

fn count_digits(number: Int) -> Int {
  claim if number >= 0 { result == width(number) }

  var digits = 1, rest = number
  while rest >= 10 {
    digits += 1
    rest /= 10
  }

  digits
}

pub fn Waiting.to_json(self) -> Text {
  notices = if @notices > 0 { "{notices_label}{@notices}" } else { "" }
  "\{\"urgent\":{@urgent.to_json()},\"routine\":{@routine.to_json()},\"bytes\":{@bytes}{notices}}"
}

// These go in every bundle, so they're sent without their names.
fn Parts.to_json(self) -> Text { "[{@headlines},{@summaries},{@bodies}]" }
