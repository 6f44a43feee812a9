import ./holding { Depth, Holding }
import ./post { Listing, Post, Quoted }

// A routine post by Ann, for tests to vary.
pub fn sample_post() -> Post {
  Post {
    author_id: "ann",
    author_name: Quoted("Ann"),
    posted_at: Moment.from_seconds(1_800_000_000),
    parent: none,
    priority: :routine,
    headline: Quoted("Hello"),
    summary: Quoted("In short."),
    body: Quoted("At length."),
  }
}

pub fn current(post: Post) -> Listing { Listing { post: Frozen.of(post), status: :current } }

pub fn withdrawn(post: Post, replaced_by: Int? = none) -> Listing {
  Listing {
    ..current(post),
    status: if replaced_by is some(id) { :replaced(id) } else { :withdrawn },
  }
}

// What a reader holds who has each post to these depths, and knows of no withdrawal.
pub fn unmarked(depths: [Depth]) -> List<Holding> { depths.map(depth => Holding(depth)) }
