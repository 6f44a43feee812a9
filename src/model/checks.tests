// Holds one bundle to NOTES.md's rules, given the board and what the phone had before it.
import json { Json }
import server/scenarios { Reply }
import ./phone { Entry, Phone, Waiting, merged, posts_in }

data Bundle is Json { posts: List<Entry>, waiting: Waiting, id: Text }

// The JSON of a bundle that has these posts, with no byte to spare.
fn bundle_json(board: [Entry], phone: Phone, posts: [Entry], id: Str) -> Text {
  var after = copy phone
  after.keep(posts)
  json.encode(Bundle { posts: merged(posts), waiting: after.waiting(board), id })
}

pub fn check_bundle(board: [Entry], phone: Phone, bundle: Reply, max_bytes: Int, want: [Int] = []) {
  expect bundle.bytes().size <= max_bytes
  expect bundle.body == bundle_json(board, phone, posts_in(bundle), bundle.text_at("id"))

  var after = copy phone
  for entry in posts_in(bundle) {
    post = board[entry.id - 1]
    if entry.is_notice() {
      expect phone.is_owed_notice(post) and entry == post.notice()
      continue
    }

    if post.has_ended() { expect phone.lacks(board, post) == entry }
    if post.parent is some(parent) { expect after.has(parent, :headline) }
    if entry.headline is not none {
      expect entry == Entry { ..post, summary: entry.summary, body: entry.body }
    }

    after.keep([entry])
    for part in entry.parts() {
      expect entry.text(part) == post.text(part) and not phone.has(post.id, part)
    }

    if entry.summary is not none { expect after.has(post.id, :headline) }
    if entry.body is not none { expect after.has(post.id, :summary) }
  }

  ids = posts_in(bundle).map(entry => entry.id)
  expect ids.is_sorted() and Set.of(ids).size == ids.size
  check_urgency(board, phone, bundle, max_bytes)

  // The bundle has just as much of each wanted post as fits in its turn.
  wanted = wanted_that_fit(board, phone, bundle, max_bytes, want)
  for entry in posts_in(bundle) {
    if want.has(entry.id) and not entry.is_notice() { expect wanted.has(entry) }
  }

  expect merged(posts_in(bundle) + wanted) == posts_in(bundle)
  check_notices(board, phone, bundle, max_bytes, wanted)
}

// The bundle's urgent notices and headlines, the start of each urgent post's thread, and then each
// wanted text that fits beside them.
fn wanted_that_fit(
  board: [Entry],
  phone: Phone,
  bundle: Reply,
  max_bytes: Int,
  want: [Int],
) -> List<Entry> {
  var chosen =
    notices_in(board, phone, bundle, "urgent") + phone.needs(board, urgent_ids_in(bundle))
  for post in reverse board {
    if not post.counts_as_urgent() { continue }
    for headline in phone.needs(board, [post.id]).reversed() {
      if bundle_json(board, phone, chosen + [headline], "8 bytes.").size > max_bytes { break }
      chosen = merged(chosen + [headline])
    }
  }

  for id in want {
    rest = phone.lacks(board, board[id - 1]) else continue
    if rest.is_notice() { continue }
    parts = [Entry { ..rest, summary: none, body: none }, Entry { ..rest, body: none }, rest]
    for part in parts {
      if part.is_notice() { continue }  // The phone has this much already.
      more = merged(chosen + phone.needs(board, [id]) + [part])
      if bundle_json(board, phone, more, "8 bytes.").size > max_bytes { break }
      chosen = more
    }
  }

  chosen
}

fn urgent_ids_in(bundle: Reply) -> List<Int> {
  posts_in(bundle).filter(post => post.counts_as_urgent()).map(post => post.id)
}

// The bundle has just the notices that fit, newest first, beside what's packed ahead of them.
fn check_notices(board: [Entry], phone: Phone, bundle: Reply, max_bytes: Int, wanted: [Entry]) {
  expect notices_in(board, phone, bundle, "urgent")
    == notices_that_fit(board, phone, [], "urgent", max_bytes)

  // Wanted and urgent text is ahead of routine notices, and so is the start of any urgent post's
  // thread.
  above_urgent =
    phone.needs(board, board.filter(post => post.counts_as_urgent()).map(post => post.id))
  urgent_text = posts_in(bundle).filter(entry => board[entry.id - 1].counts_as_urgent())
  parents = above_urgent.filter(
    post => not post.counts_as_urgent()
      and posts_in(bundle).any(entry => entry.id == post.id and not entry.is_notice())
  )
  ahead = merged(notices_in(board, phone, bundle, "urgent") + urgent_text + parents + wanted)
  expect notices_in(board, phone, bundle, "routine")
    == notices_that_fit(board, phone, ahead, "routine", max_bytes)
}

// A notice comes alone, or in one entry with its post's headline.
fn notices_in(board: [Entry], phone: Phone, bundle: Reply, priority: Str) -> List<Entry> {
  posts_in(bundle)
    .map(entry => board[entry.id - 1])
    .filter(post => phone.is_owed_notice(post) and post.priority == priority)
    .map(post => post.notice())
}

fn notices_that_fit(
  board: [Entry],
  phone: Phone,
  ahead: [Entry],
  priority: Str,
  max_bytes: Int,
) -> List<Entry> {
  var chosen = List<Entry>()
  for post in reverse board {
    if post.priority != priority or not phone.is_owed_notice(post) { continue }
    if bundle_json(board, phone, ahead + chosen + [post.notice()], "8 bytes.").size <= max_bytes {
      chosen.push(post.notice())
    }
  }

  chosen.reversed()
}

// An urgent headline that's left waiting wouldn't fit even if the routine text were taken out.
fn check_urgency(board: [Entry], phone: Phone, bundle: Reply, max_bytes: Int) {
  urgent_ids = urgent_ids_in(bundle)
  notices = notices_in(board, phone, bundle, "urgent")
  for post in board {
    if not post.counts_as_urgent() or phone.has(post.id, :headline) or urgent_ids.has(post.id) {
      continue
    }

    // A routine parent may stay only if this post needs one too.
    kept = urgent_ids.filter(
      id => needs_routine(board, phone, post.id) or not needs_routine(board, phone, id)
    )
    rival = bundle_json(board, phone, notices + phone.needs(board, kept + [post.id]), "8 bytes.")
    expect rival.size > max_bytes
  }
}

fn needs_routine(board: [Entry], phone: Phone, id: Int) -> Bool {
  phone.needs(board, [id]).any(post => not post.counts_as_urgent())
}
