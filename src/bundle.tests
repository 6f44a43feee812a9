import json
import tasks
import ./post { Post, Quoted }
import ./samples { current, sample_post, unmarked, withdrawn }

// Everything that `pack` lets a reader hold of this post.
fn holdings_of(listing: Listing) -> List<Holding> {
  all = unmarked(Depth.all) + Depth.all.map(depth => Holding(depth, has_marks: true))
  all.filter(holding => Receipt(holding) is not :notice or listing.status.is_withdrawn())
}

fn survey_and_warning() -> List<Listing> {
  warning = Post { ..sample_post(), parent: 1, priority: :urgent, headline: Quoted("पहिरो") }
  [current(sample_post()), current(warning)]
}

test "a bundle has its posts, what's waiting and its id" {
  bundle = pack(survey_and_warning(), unmarked([:nothing, :nothing]), 262)
  expect bundle.json
    == `{"posts":[`
      + `{"id":1,"priority":"routine","from":"Ann","at":1800000000,"headline":"Hello"},`
      + `{"id":2,"parent":1,"priority":"urgent","from":"Ann","at":1800000000,"headline":"पहिरो"}`
      + `],"waiting":{"urgent":[0,1,1],"routine":[0,1,1],"bytes":102},"id":"`
      + bundle.id
      + `"}`
  expect bundle.deliveries
    == [Delivery { post: 1, receipt: :headline }, Delivery { post: 2, receipt: :headline }]
}

test "a bundle can use its very last byte" {
  (posts, held) = (survey_and_warning(), unmarked([:nothing, :nothing]))
  whole = pack(posts, held, 1_000)
  expect pack(posts, held, whole.json.size) == whole

  short = pack(posts, held, whole.json.size - 1)
  expect short.deliveries.map(each => each.receipt) == [:summary, :body]
  expect short.id != whole.id
}

test "an id is spelled as it was when older builds offered that bundle" {
  deliveries = List.filled_by(5, at => Delivery { post: at + 1, receipt: Receipt.all[at + 1] })
  expect id_of(deliveries) == "8G8QIw0W"
}

test "an allowance that can't say what's waiting is refused" {
  expect pack([], [], 84) fails TooSmall { needed: 85 }
  expect pack([], [], 85).json.size == 85
}

test "a bundle stays within its size as the waiting numbers lose digits" {
  posts = List.filled(11, current(sample_post()))
  for max_bytes in 100..1_500 {
    text = pack(posts, List.filled(11, Holding(:nothing)), max_bytes).json
    expect text.size <= max_bytes
    _ = json.parse(text)
  }
}

test "the bytes that are waiting are what it takes to send the rest" {
  posts = survey_and_warning()
  held = [each(holdings_of(posts[0])), Holding(each(Depth.nothing, :headline, :summary))]
  empty = pack(posts, held, 90).json
  whole = pack(posts, held, 1_000).json
  bytes = json.parse(empty).at("waiting").at("bytes").int()
  digits_saved = "{bytes}".size - "0".size
  expect whole.size == empty.size + bytes - ",".size - digits_saved
}

fn ids_in(bundle: Bundle) -> List<Int> { bundle.deliveries.map(each => each.post) }

test "ended headlines are sent only as far up as a current reply needs them" {
  posts = [
    withdrawn(sample_post()),
    withdrawn(Post { ..sample_post(), parent: 1 }),
    current(Post { ..sample_post(), parent: 2 }),
    withdrawn(Post { ..sample_post(), parent: 3 }),
  ]

  expect ids_in(pack(posts, unmarked([:nothing, :nothing, :nothing, :nothing]), 1_000)) == [1, 2, 3]
  expect ids_in(pack(posts, unmarked([:nothing, :nothing, :headline, :nothing]), 1_000)) == [3]
  expect not ids_in(pack(posts, unmarked([:nothing, :body, :nothing, :nothing]), 1_000)).has(1)
}

test "an ended urgent headline is packed and counted as a routine one" {
  posts = [
    withdrawn(Post { ..sample_post(), priority: :urgent }),
    current(Post { ..sample_post(), parent: 1 }),
    current(sample_post()),
  ]

  bundle = pack(posts, List.filled(3, Holding(:nothing)), 185)
  expect ids_in(bundle) == [3] and bundle.json.contains(`"urgent":[0,0,0],"routine":[2,2,2]`)
}

test "wanting an ended post brings only a headline that a current reply needs" {
  ended = each(withdrawn(sample_post()), Listing { ..current(sample_post()), status: :expired })
  (posts, held) = ([ended, current(sample_post())], [each(holdings_of(ended)), Holding(:nothing)])
  for max_bytes in 100..300 {
    expect pack(posts, held, max_bytes, [1]) == pack(posts, held, max_bytes)
  }

  thread = [ended, current(Post { ..sample_post(), parent: 1 }), current(sample_post())]
  unread = List.filled(3, Holding(:nothing))
  expect ids_in(pack(thread, unread, 200)) == [3] and ids_in(pack(thread, unread, 200, [1])) == [1]
  expect pack(thread, unread, 1_000, [1]) == pack(thread, unread, 1_000)
}

type HeadlineSize = Int where 1 <= it <= 60

// A reply's parent is this many posts back, if there are that many.
type Distance = Int where 1 <= it <= 3
type Fate = current | expired | withdrawn | withdrawn_after_sending

data Drawn { priority: Priority, back: Distance, headline: HeadlineSize, fate: Fate, is_read: Bool }

fn Drawn.listing(self, id: PostId) -> Listing {
  headline = Quoted("h".repeat(@headline))
  post = Post { ..sample_post(), parent: PostId.of(id - @back), priority: @priority, headline }
  match @fate {
    :current => current(post)
    :expired => Listing { ..current(post), status: :expired }
    :withdrawn => withdrawn(post)
    :withdrawn_after_sending => Listing { ..withdrawn(post), was_sent_to_reader: true }
  }
}

// The bundle's headlines that are urgent, or that the reader needs above one that is.
fn warnings_in(posts: [Listing], held: [Holding], bundle: Bundle) -> List<Int> {
  var needed = Set<Int>()
  for at, listing in reverse posts {
    is_urgent = listing.status is :current and listing.post.priority is :urgent
    if held[at].has(:headline) {
      needed.swap_remove(at + 1)
      continue
    }

    if is_urgent { needed.add(at + 1) }
    if needed.has(at + 1) and listing.post.parent is some(parent) { needed.add(parent) }
  }

  headlines =
    bundle.deliveries.filter(each => each.receipt.depth.includes(:headline)).map(each => each.post)
  headlines.filter(id => needed.has(id))
}

test "wanting posts never changes which urgent headlines come, or how far their threads start" (
  drawn: [Drawn; 10],
  picks: [u8; 3],
) {
  posts = List.filled_by(drawn.size, at => drawn[at].listing(at + 1))
  held = drawn.map(each => Holding(if each.is_read { :headline } else { :nothing }))
  wanted: List<PostId> = picks.map(pick => Int(pick) % posts.size + 1)
  for max_bytes in 110..800 by 23 {
    expect warnings_in(posts, held, pack(posts, held, max_bytes, wanted))
      == warnings_in(posts, held, pack(posts, held, max_bytes))
  }
}

test "the costliest headline fits in 1,700 bytes" {
  post = Post {
    ..sample_post(),
    author_name: Quoted("\"".repeat(64)),
    headline: Quoted("\u{1}".repeat(200)),
  }

  expect pack([current(post)], unmarked([:nothing]), 1_700).deliveries.size == 1

  ended = withdrawn(Post { ..post, expires_at: post.posted_at + 1h }, Int.max_value())
  posts = [ended, current(Post { ..post, parent: 1 })]
  expect ids_in(pack(posts, unmarked([:nothing, :nothing]), 1_700)) == [1]
}

type TextSize = Int where 1 <= it <= 2_000

// A full board takes half of the server's memory, so there's no room for a copy of its text.
test "packing takes little memory for each post, however long its texts are" (
  sizes: [TextSize; 4],
  priority: Priority,
  held: Holding,
) {
  texts = sizes.map(size => Quoted("a".repeat(size)))
  post = Post {
    ..sample_post(),
    priority,
    author_name: texts[0],
    headline: texts[1],
    summary: texts[2],
    body: texts[3],
  }

  listing = if Receipt(held) is :notice { withdrawn(post) } else { current(post) }
  (posts, depths) = (List.filled(10_000, listing), List.filled(10_000, held))
  limits = tasks.Limits { memory: posts.size * 128 }
  expect tasks.isolated(limits: limits, () => pack(posts, depths, 1_000).json.size) <= 1_000
}

test "packing stays within the memory that's set aside for it" {
  max_bytes = each(250, 2_000, 100_000, 530_000, 1_000_000)
  post = Post { ..sample_post(), body: Quoted("a".repeat(each(1, 20_000))) }
  posts = List.filled(each(1_000, 20_000), current(post))
  held = List.filled(posts.size, Holding(:nothing))
  limits = tasks.Limits { memory: memory_to_pack(posts.size, max_bytes) }
  size = tasks.isolated(limits: limits, () => {
    board = List.filled(posts.size, posts[0])  // Each request lists the board for itself.
    pack(board, held, max_bytes).json.size
  })

  expect size <= max_bytes
}
