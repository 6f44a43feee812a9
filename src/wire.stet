// What a bundle has to look like, byte for byte, for the claims of `pack`. This is worked out from
// the stored posts alone, and not from the packer's sizes or its writer. None of it runs.
//
// `posts` is the whole board, from post 1 on. `held` is how much of each the reader has now, and
// `holdings` is how much they have once the bundle has arrived.
import ./choice { has_headline, is_within }
import ./holding { Depth, Holding }
import ./post { Listing, Post, PostId, Priority }

// This bundle fits, has only what was waiting, and brings the parents that it needs.
pub spec fn is_possible(
  posts: [Listing],
  held: [Holding],
  holdings: [Holding],
  max_bytes: Int,
) -> Bool {
  has_parents(posts, held, holdings)
    and was_waiting(posts, held, holdings)
    and bundle_size(posts, held, holdings) <= max_bytes
}

pub spec fn has_ended(listing: Listing) -> Bool { listing.status is not :current }

// The reader lacks this headline, and it's a current post's or lies above one that they need.
pub spec fn needs_headline(posts: [Listing], holdings: [Holding], at: Int) -> Bool {
  decreases max(posts.size - at, 0)

  if not (0 <= at < min(posts.size, holdings.size)) or has_headline(holdings, at) { return false }
  not has_ended(posts[at]) or any reply in at + 1..posts.size {
    posts[reply].post.parent is some(parent)
      and parent == at + 1
      and needs_headline(posts, holdings, reply)
  }
}

// How much of a post a reader at these holdings has to have before none of it is waiting.
pub spec fn goal(posts: [Listing], holdings: [Holding], at: Int) -> Holding {
  if not (0 <= at < min(posts.size, holdings.size)) { return Holding(:nothing) }
  goal_of(posts[at], holdings[at], needs_headline(posts, holdings, at))
}

pub spec fn goal_of(listing: Listing, held: Holding, is_needed: Bool) -> Holding {
  if not has_ended(listing) and not held.has_marks { return Holding(:body) }
  if is_needed {
    return held.plus(Holding(:headline, has_marks: listing.status is not :expired))
  }

  if is_owed_notice(listing, held) { Holding { ..held, has_marks: true } } else { held }
}

// The reader has a withdrawn post's headline or was sent it, and doesn't have its marks.
pub spec fn is_owed_notice(listing: Listing, held: Holding) -> Bool {
  listing.status is :withdrawn | :replaced(_)
    and (held.has(:headline) or listing.was_sent_to_reader)
    and not held.has_marks
}

// The priority that a post's text is packed and counted under.
pub spec fn priority_of(listing: Listing) -> Priority {
  if has_ended(listing) { :routine } else { listing.post.priority }
}

// Each entry has only what's waiting, and leaves out no marks. One without text is an owed notice.
pub spec fn was_waiting(posts: [Listing], held: [Holding], holdings: [Holding]) -> Bool {
  held.size == holdings.size and every at, holding in holdings {
    most = goal(posts, held, at)
    if holding != held[at] {
      at < posts.size
        and most.has(holding.depth)
        and holding.has_marks == most.has_marks
        and (holding.depth != held[at].depth or is_owed_notice(posts[at], held[at]))
    }
  }
}

pub spec fn has_no_stale_text(posts: [Listing], held: [Holding], holdings: [Holding]) -> Bool {
  held.size == posts.size and holdings.size == posts.size and every at, listing in posts {
    if has_ended(listing) {
      not is_sent(:summary, held[at], holdings[at])
        and not is_sent(:body, held[at], holdings[at])
        and if is_sent(:headline, held[at], holdings[at]) { needs_headline(posts, held, at) }
    }
  }
}

// The reader keeps what they had, and has the parent's headline for each new headline.
pub spec fn has_parents(posts: [Listing], held: [Holding], holdings: [Holding]) -> Bool {
  held.size == posts.size and holdings.size == posts.size and every at, listing in posts {
    holdings[at].includes(held[at])
      and if is_sent(:headline, held[at], holdings[at]) and listing.post.parent is some(parent) {
        parent <= posts.size and has_headline(holdings, parent - 1)
      }
  }
}

// No possible bundle has the urgent posts' notices in `holdings` and one more, whatever else it
// leaves out.
pub spec fn puts_notices_first(
  posts: [Listing],
  held: [Holding],
  holdings: [Holding],
  max_bytes: Int,
) -> Bool {
  every rival: List<Holding> {
    if is_possible(posts, held, rival, max_bytes)
        and has_urgent_notices_of(posts, held, rival, holdings) {
      has_urgent_notices_of(posts, held, holdings, rival)
    }
  }
}

// No possible bundle has those notices, the urgent headlines in `holdings` and one more, whatever
// else it leaves out. Nor would one that stands alone fit in place of the routine parents and their
// urgent replies.
pub spec fn puts_urgent_first(
  posts: [Listing],
  held: [Holding],
  holdings: [Holding],
  max_bytes: Int,
) -> Bool {
  every rival: List<Holding> {
    if is_possible(posts, held, rival, max_bytes)
        and has_urgent_notices_of(posts, held, rival, holdings) {
      (if has_urgent_of(posts, rival, holdings) { has_urgent_of(posts, holdings, rival) })
        and if has_standalone_of(posts, held, rival, holdings) {
          has_standalone_of(posts, held, holdings, rival)
        }
    }
  }
}

// No possible bundle has those notices, goes as far down the thread of every urgent post, and goes
// further down one of them, whatever else it leaves out.
pub spec fn starts_urgent_threads(
  posts: [Listing],
  held: [Holding],
  holdings: [Holding],
  max_bytes: Int,
) -> Bool {
  every rival: List<Holding> {
    if is_possible(posts, held, rival, max_bytes)
        and has_urgent_notices_of(posts, held, rival, holdings)
        and has_urgent_threads_of(posts, held, rival, holdings) {
      has_urgent_threads_of(posts, held, holdings, rival)
    }
  }
}

// No possible bundle has those notices and as much of those threads, as much of the wanted posts
// that are named before one, and more of that one, whatever else it leaves out.
pub spec fn puts_wanted_next(
  posts: [Listing],
  held: [Holding],
  holdings: [Holding],
  max_bytes: Int,
  wanted: [PostId],
) -> Bool {
  every rival: List<Holding> {
    if is_possible(posts, held, rival, max_bytes)
        and has_urgent_notices_of(posts, held, rival, holdings)
        and has_urgent_threads_of(posts, held, rival, holdings) {
      every place, id in wanted {
        if every earlier in 0..place { has_text_of(wanted[earlier], rival, holdings) } {
          has_text_of(id, holdings, rival)
        }
      }
    }
  }
}

// Leaving out the summaries and bodies of posts that weren't wanted would let in no more of one
// that was.
pub spec fn crowds_out_no_wanted(
  posts: [Listing],
  held: [Holding],
  holdings: [Holding],
  max_bytes: Int,
  wanted: [PostId],
) -> Bool {
  every rival: List<Holding> {
    if is_possible(posts, held, rival, max_bytes) and drops_only_unwanted(wanted, holdings, rival) {
      every id in wanted { has_text_of(id, holdings, rival) }
    }
  }
}

// `other` has all that `holdings` has, except perhaps summaries and bodies that weren't wanted.
pub spec fn drops_only_unwanted(wanted: [PostId], holdings: [Holding], other: [Holding]) -> Bool {
  holdings.size == other.size and every at, holding in holdings {
    may_drop = holding.has(:summary) and not wanted.has(at + 1)
    other[at].includes(if may_drop { Holding { ..holding, depth: :headline } } else { holding })
  }
}

// `holdings` has all the text of this post that `other` has.
pub spec fn has_text_of(id: Int, holdings: [Holding], other: [Holding]) -> Bool {
  1 <= id <= min(holdings.size, other.size) and holdings[id - 1].has(other[id - 1].depth)
}

// No other possible bundle has all that this one has.
pub spec fn is_full(
  posts: [Listing],
  held: [Holding],
  holdings: [Holding],
  max_bytes: Int,
) -> Bool {
  every rival: List<Holding> {
    if is_possible(posts, held, rival, max_bytes) and is_within(holdings, rival) {
      is_within(rival, holdings)
    }
  }
}

// `holdings` has every notice of an urgent post that `other` has.
pub spec fn has_urgent_notices_of(
  posts: [Listing],
  held: [Holding],
  holdings: [Holding],
  other: [Holding],
) -> Bool {
  held.size == posts.size
    and holdings.size == posts.size
    and other.size == posts.size
    and every at, listing in posts {
      if listing.post.priority is :urgent
          and is_owed_notice(listing, held[at])
          and other[at].has_marks {
        holdings[at].has_marks
      }
    }
}

// `holdings` has every urgent headline that `other` has.
pub spec fn has_urgent_of(posts: [Listing], holdings: [Holding], other: [Holding]) -> Bool {
  every at, listing in posts {
    if priority_of(listing) is :urgent and has_headline(other, at) { has_headline(holdings, at) }
  }
}

// The reader lacks this post's headline, and `above` is that post or one that they need above it.
pub spec fn needs_above(posts: [Listing], held: [Holding], at: Int, above: Int) -> Bool {
  decreases max(at, 0)

  if not (0 <= at < posts.size) or has_headline(held, at) { return false }
  above == at
    or (posts[at].post.parent is some(parent)
      and parent <= at
      and needs_above(posts, held, parent - 1, above))
}

// `holdings` has every such headline of an urgent post's that `other` has.
pub spec fn has_urgent_threads_of(
  posts: [Listing],
  held: [Holding],
  holdings: [Holding],
  other: [Holding],
) -> Bool {
  every at, listing in posts {
    if priority_of(listing) is :urgent {
      every above in 0..posts.size {
        if needs_above(posts, held, at, above) and has_headline(other, above) {
          has_headline(holdings, above)
        }
      }
    }
  }
}

// The post is urgent, and so is every headline that the reader needs above it.
pub spec fn stands_alone(posts: [Listing], held: [Holding], at: Int) -> Bool {
  decreases max(at, 0)

  if not (0 <= at < posts.size) or priority_of(posts[at]) is :routine { return false }
  parent = posts[at].post.parent else return true
  parent <= at and (has_headline(held, parent - 1) or stands_alone(posts, held, parent - 1))
}

// `holdings` has every such headline that `other` has.
pub spec fn has_standalone_of(
  posts: [Listing],
  held: [Holding],
  holdings: [Holding],
  other: [Holding],
) -> Bool {
  every at in 0..posts.size {
    if stands_alone(posts, held, at) and has_headline(other, at) { has_headline(holdings, at) }
  }
}

pub spec fn bundle_size(posts: [Listing], held: [Holding], holdings: [Holding]) -> Int {
  bundle_json(posts, held, holdings, "8 bytes.").size
}

// The text that takes a reader from `held` to `holdings`, what they'll still lack, and an id.
pub spec fn bundle_json(posts: [Listing], held: [Holding], holdings: [Holding], id: Str) -> [u8] {
  `{"posts":[`.bytes
    + entries_json(posts, held, holdings, posts.size)
    + `],"waiting":`.bytes
    + waiting_json(posts, holdings)
    + `,"id":"`.bytes
    + id.bytes
    + `"}`.bytes
}

// The entries for the first `count` posts, with commas between them.
pub spec fn entries_json(
  posts: [Listing],
  held: [Holding],
  holdings: [Holding],
  count: Int,
) -> [u8] {
  if not (0 < count <= min(posts.size, min(held.size, holdings.size))) { return [] }
  at = count - 1
  earlier = entries_json(posts, held, holdings, at)
  if held[at].includes(holdings[at]) { return earlier }
  entry = entry_json(at + 1, posts[at], held[at], holdings[at])
  if earlier.size == 0 { entry } else { earlier + ",".bytes + entry }
}

pub spec fn entry_json(id: Int, listing: Listing, held: Holding, holding: Holding) -> [u8] {
  post = listing.post
  var text = `{"id":`.bytes + signed_decimal(id)
  if is_sent(:headline, held, holding) { text = text + headline_json(post) }
  if is_sent(:summary, held, holding) {
    text = text + `,"summary":`.bytes + post.summary.json.bytes
  }

  if is_sent(:body, held, holding) { text = text + `,"body":`.bytes + post.body.json.bytes }
  text + marks_json(listing) + "}".bytes
}

pub spec fn marks_json(listing: Listing) -> [u8] {
  match listing.status {
    :current | :expired => []
    :withdrawn => `,"withdrawn":true`.bytes
    :replaced(id) => `,"withdrawn":true,"replaced_by":`.bytes + signed_decimal(id)
  }
}

spec fn is_sent(part: Depth, held: Holding, holding: Holding) -> Bool {
  holding.has(part) and not held.has(part)
}

pub spec fn headline_json(post: Post) -> [u8] {
  parent = if post.parent is some(id) { `,"parent":`.bytes + signed_decimal(id) } else { "".bytes }
  priority = match post.priority {
    :urgent => `,"priority":"urgent"`.bytes
    :routine => `,"priority":"routine"`.bytes
  }

  expires = if post.expires_at is some(end) {
    `,"expires":`.bytes + signed_decimal(end.seconds())
  } else {
    "".bytes
  }

  parent
    + priority
    + `,"from":`.bytes
    + post.author_name.json.bytes
    + `,"at":`.bytes
    + signed_decimal(post.posted_at.seconds())
    + expires
    + `,"headline":`.bytes
    + post.headline.json.bytes
}

pub spec fn waiting_json(posts: [Listing], holdings: [Holding]) -> [u8] {
  `{"urgent":`.bytes
    + counts_json(posts, holdings, :urgent)
    + `,"routine":`.bytes
    + counts_json(posts, holdings, :routine)
    + `,"bytes":`.bytes
    + signed_decimal(bytes_unsent(posts, holdings, posts.size))
    + notices_json(notices_unsent(posts, holdings, posts.size))
    + "}".bytes
}

pub spec fn notices_json(count: Int) -> [u8] {
  if count > 0 { `,"notices":`.bytes + signed_decimal(count) } else { [] }
}

// How many of the first `count` posts the reader is still owed a notice of.
pub spec fn notices_unsent(posts: [Listing], holdings: [Holding], count: Int) -> Int {
  if not (0 < count <= min(posts.size, holdings.size)) { return 0 }
  at = count - 1
  notices_unsent(posts, holdings, at) + if is_owed_notice(posts[at], holdings[at]) { 1 } else { 0 }
}

pub spec fn counts_json(posts: [Listing], holdings: [Holding], priority: Priority) -> [u8] {
  "[".bytes
    + signed_decimal(number_unsent(posts, holdings, priority, :headline, posts.size))
    + ",".bytes
    + signed_decimal(number_unsent(posts, holdings, priority, :summary, posts.size))
    + ",".bytes
    + signed_decimal(number_unsent(posts, holdings, priority, :body, posts.size))
    + "]".bytes
}

// How many of the first `count` posts have this priority and lack this part.
pub spec fn number_unsent(
  posts: [Listing],
  holdings: [Holding],
  priority: Priority,
  part: Depth,
  count: Int,
) -> Int {
  if not (0 < count <= min(posts.size, holdings.size)) { return 0 }
  at = count - 1
  is_unsent =
    priority_of(posts[at]) == priority and is_sent(part, holdings[at], goal(posts, holdings, at))
  number_unsent(posts, holdings, priority, part, at) + if is_unsent { 1 } else { 0 }
}

// The size of the entries that would complete the first `count` posts, each with a comma.
pub spec fn bytes_unsent(posts: [Listing], holdings: [Holding], count: Int) -> Int {
  if not (0 < count <= min(posts.size, holdings.size)) { return 0 }
  at = count - 1
  earlier = bytes_unsent(posts, holdings, at)
  if holdings[at].includes(goal(posts, holdings, at)) { return earlier }
  earlier + ",".size + entry_json(at + 1, posts[at], holdings[at], goal(posts, holdings, at)).size
}
