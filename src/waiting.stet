// The numbers at the end of a bundle, which say what the reader still lacks.
part proofs/waiting

import ./packing { Candidate }
import ./post { Depth, Priority }

// `bytes` is what all that's waiting would add to a bundle.
pub data Waiting { urgent: Parts, routine: Parts, bytes: Int }
pub data Parts { headlines: Int, summaries: Int, bodies: Int }

// Counts what the reader will still lack once they have each post to these depths.
pub fn waiting_after(posts: [Candidate], depths: [Depth]) -> Waiting {
  require depths.size == posts.size
  claim result.describes(posts, depths)

  var bytes = 0
  for at, post in posts { bytes += post.sizes.between(depths[at], :body) }

  Waiting {
    urgent: missing_parts(posts, depths, :urgent),
    routine: missing_parts(posts, depths, :routine),
    bytes,
  }
}

fn missing_parts(posts: [Candidate], depths: [Depth], priority: Priority) -> Parts {
  Parts {
    headlines: count_missing(posts, depths, priority, :headline),
    summaries: count_missing(posts, depths, priority, :summary),
    bodies: count_missing(posts, depths, priority, :body),
  }
}

fn count_missing(posts: [Candidate], depths: [Depth], priority: Priority, part: Depth) -> Int {
  require depths.size == posts.size
  claim result == number_missing(posts, depths, priority, part, posts.size)

  var count = 0
  for at, post in posts {
    if post.priority == priority and not depths[at].includes(part) { count += 1 }
  }

  count
}

pub fn Waiting.to_json(self) -> Text {
  claim result.size == `{"urgent":[,,],"routine":[,,],"bytes":}`.size + @digits()

  "\{\"urgent\":{@urgent.to_json()},\"routine\":{@routine.to_json()},\"bytes\":{@bytes}}"
}

// These go in every bundle, so they're sent without their names.
fn Parts.to_json(self) -> Text { "[{@headlines},{@summaries},{@bodies}]" }
