// Plays a reader's phone against the real server, and holds each bundle to NOTES.md's rules. It
// works from the JSON alone, and shares no code with the server.
import json { Json }
import server/scenarios { Reply, TestClient, kill, move_clock, start }
import ./scenes {
  add_member, admin, ask, confirm_bundle, draft, log_in_as, seconds_in, with_server, withdraw,
  worker,
}

// A post, or the parts of one that were sent.
data Sent is Json {
  id: Int,
  parent: Int? = none,
  priority: Text? = none,
  from: Text? = none,
  at: Int? = none,
  expires: Int? = none,
  headline: Text? = none,
  summary: Text? = none,
  body: Text? = none,
  withdrawn: Bool? = none,
  replaced_by: Int? = none,
}

fn Sent.texts(self) -> [Text?; 3] { [@headline, @summary, @body] }

fn Sent.has_ended(self) -> Bool {
  @withdrawn is not none or (@expires is some(end) and end <= Clock.now().seconds())
}

fn Sent.counts_as_urgent(self) -> Bool { @priority == "urgent" and not @has_ended() }
fn Sent.is_notice(self) -> Bool { @texts().all(text => text is none) }

fn Sent.notice(self) -> Sent {
  Sent { id: @id, withdrawn: @withdrawn, replaced_by: @replaced_by }
}

// Joins the entries that are for the same post.
fn merged(entries: [Sent]) -> List<Sent> {
  var by_id = Map<Int, Sent>()
  for sent in entries {
    edit kept = by_id.get_or_insert(sent.id, sent)
    if kept.is_notice() { kept = sent }
    if sent.summary is not none { kept.summary = sent.summary }
    if sent.body is not none { kept.body = sent.body }
  }

  by_id.values()
}

// `has` lists each text that the reader has, by its post's id and its place in `texts`.
// `has_seen` lists each post whose headline came without marks, whether it was confirmed or not.
type Phone {
  has: Set<(Int, Int)> = Set(),
  has_seen: Set<Int> = Set(),
  knows_withdrawn: Set<Int> = Set(),
}

fn Phone.see(edit self, posts: [Sent]) {
  for post in posts {
    if post.headline is not none and post.withdrawn is none { @has_seen.add(post.id) }
  }
}

fn Phone.keep(edit self, posts: [Sent]) {
  for post in posts {
    if post.withdrawn is not none { @knows_withdrawn.add(post.id) }
    for part, text in post.texts() {
      if text is not none { @has.add((post.id, part)) }
    }
  }
}

fn Phone.has_headline(self, id: Int) -> Bool { @has.has((id, 0)) }

// The headlines that the phone needs in order to show these posts' headlines.
fn Phone.needs(self, board: [Sent], ids: [Int]) -> List<Sent> {
  var needed = Set.of(ids), headlines = List<Sent>()
  for post in reverse board {
    if not needed.has(post.id) or @has_headline(post.id) { continue }
    headlines.push(Sent { ..post, summary: none, body: none })
    if post.parent is some(parent) { needed.add(parent) }
  }

  headlines
}

fn Phone.is_owed_notice(self, post: Sent) -> Bool {
  post.withdrawn is not none
    and (@has_headline(post.id) or @has_seen.has(post.id))
    and not @knows_withdrawn.has(post.id)
}

// What's still to be sent of a post, if anything is.
fn Phone.lacks(self, board: [Sent], post: Sent) -> Sent? {
  if post.has_ended() {
    current_ids = board.filter(each => not each.has_ended()).map(each => each.id)
    headline = @needs(board, current_ids).first_where(each => each.id == post.id)
    return if headline is none and @is_owed_notice(post) { post.notice() } else { headline }
  }

  if @has.has((post.id, 2)) { return none }
  if not @has_headline(post.id) { return post }
  summary = if @has.has((post.id, 1)) { none } else { post.summary }
  Sent { id: post.id, summary, body: post.body }
}

data Waiting is Json { urgent: List<Int>, routine: List<Int>, bytes: Int, notices: Int? }

fn Phone.waiting(self, board: [Sent]) -> Waiting {
  unsent = board.filter_map(post => @lacks(board, post))
  notices = board.count(post => @is_owed_notice(post))
  Waiting {
    urgent: count_texts(unsent.filter(rest => board[rest.id - 1].counts_as_urgent())),
    routine: count_texts(unsent.filter(rest => not board[rest.id - 1].counts_as_urgent())),
    bytes: unsent.sum(rest => ",".size + json.encode(rest).size),
    notices: if notices > 0 { notices } else { none },
  }
}

fn count_texts(posts: [Sent]) -> List<Int> {
  List.filled_by(3, part => posts.count(post => post.texts()[part] is not none))
}

data Bundle is Json { posts: List<Sent>, waiting: Waiting, id: Text }

// The JSON of a bundle that has these posts, with no byte to spare.
fn bundle_json(board: [Sent], phone: Phone, posts: [Sent], id: Str) -> Text {
  var after = copy phone
  after.keep(posts)
  json.encode(Bundle { posts: merged(posts), waiting: after.waiting(board), id })
}

fn posts_in(bundle: Reply) -> List<Sent> { json.decode<List<Sent>>(bundle.json_at("posts")) }

fn check_bundle(board: [Sent], phone: Phone, bundle: Reply, max_bytes: Int, want: [Int] = []) {
  expect bundle.bytes().size <= max_bytes
  expect bundle.body == bundle_json(board, phone, posts_in(bundle), bundle.text_at("id"))

  var after = copy phone
  for sent in posts_in(bundle) {
    post = board[sent.id - 1]
    if sent.is_notice() {
      expect phone.is_owed_notice(post) and sent == post.notice()
      continue
    }

    if post.has_ended() { expect phone.lacks(board, post) == sent }
    if post.parent is some(parent) { expect after.has_headline(parent) }
    if sent.headline is not none {
      expect sent == Sent { ..post, summary: sent.summary, body: sent.body }
    }

    after.keep([sent])
    for part, text in sent.texts() {
      if text is none { continue }
      expect text == post.texts()[part] and not phone.has.has((post.id, part))
      expect part == 0 or after.has.has((post.id, part - 1))
    }
  }

  ids = posts_in(bundle).map(sent => sent.id)
  expect ids.is_sorted() and Set.of(ids).size == ids.size
  check_urgency(board, phone, bundle, max_bytes)

  // The bundle has just as much of each wanted post as fits in its turn.
  wanted = wanted_that_fit(board, phone, bundle, max_bytes, want)
  for sent in posts_in(bundle) {
    if want.has(sent.id) and not sent.is_notice() { expect wanted.has(sent) }
  }

  expect merged(posts_in(bundle) + wanted) == posts_in(bundle)
  check_notices(board, phone, bundle, max_bytes, wanted)
}

// The bundle's urgent notices and headlines, the start of each urgent post's thread, and then each
// wanted text that fits beside them.
fn wanted_that_fit(
  board: [Sent],
  phone: Phone,
  bundle: Reply,
  max_bytes: Int,
  want: [Int],
) -> List<Sent> {
  var chosen =
    notices_in(board, phone, bundle, "urgent") + phone.needs(board, urgent_ids_in(bundle))
  for post in reverse board {
    if not post.counts_as_urgent() { continue }
    for headline in phone.needs(board, [post.id]).reversed() {
      if bundle_json(board, phone, chosen + [headline], "8 bytes.").size > max_bytes { break }
      chosen = merged(chosen + [headline])
    }
  }

  for id in want {
    rest = phone.lacks(board, board[id - 1]) else continue
    if rest.is_notice() { continue }
    parts = [Sent { ..rest, summary: none, body: none }, Sent { ..rest, body: none }, rest]
    for part in parts {
      if part.is_notice() { continue }  // The phone has this much already.
      more = merged(chosen + phone.needs(board, [id]) + [part])
      if bundle_json(board, phone, more, "8 bytes.").size > max_bytes { break }
      chosen = more
    }
  }

  chosen
}

fn urgent_ids_in(bundle: Reply) -> List<Int> {
  posts_in(bundle).filter(post => post.counts_as_urgent()).map(post => post.id)
}

// The bundle has just the notices that fit, newest first, beside what's packed ahead of them.
fn check_notices(board: [Sent], phone: Phone, bundle: Reply, max_bytes: Int, wanted: [Sent]) {
  expect notices_in(board, phone, bundle, "urgent")
    == notices_that_fit(board, phone, [], "urgent", max_bytes)

  // Wanted and urgent text is ahead of routine notices, and so is the start of any urgent post's
  // thread.
  above_urgent =
    phone.needs(board, board.filter(post => post.counts_as_urgent()).map(post => post.id))
  urgent_text = posts_in(bundle).filter(sent => board[sent.id - 1].counts_as_urgent())
  parents = above_urgent.filter(
    post => not post.counts_as_urgent()
      and posts_in(bundle).any(sent => sent.id == post.id and not sent.is_notice())
  )
  ahead = merged(notices_in(board, phone, bundle, "urgent") + urgent_text + parents + wanted)
  expect notices_in(board, phone, bundle, "routine")
    == notices_that_fit(board, phone, ahead, "routine", max_bytes)
}

// A notice comes alone, or in one entry with its post's headline.
fn notices_in(board: [Sent], phone: Phone, bundle: Reply, priority: Str) -> List<Sent> {
  posts_in(bundle)
    .map(sent => board[sent.id - 1])
    .filter(post => phone.is_owed_notice(post) and post.priority == priority)
    .map(post => post.notice())
}

fn notices_that_fit(
  board: [Sent],
  phone: Phone,
  ahead: [Sent],
  priority: Str,
  max_bytes: Int,
) -> List<Sent> {
  var chosen = List<Sent>()
  for post in reverse board {
    if post.priority != priority or not phone.is_owed_notice(post) { continue }
    if bundle_json(board, phone, ahead + chosen + [post.notice()], "8 bytes.").size <= max_bytes {
      chosen.push(post.notice())
    }
  }

  chosen.reversed()
}

// An urgent headline that's left waiting wouldn't fit even if the routine text were taken out.
fn check_urgency(board: [Sent], phone: Phone, bundle: Reply, max_bytes: Int) {
  urgent_ids = urgent_ids_in(bundle)
  notices = notices_in(board, phone, bundle, "urgent")
  for post in board {
    if not post.counts_as_urgent() or phone.has_headline(post.id) or urgent_ids.has(post.id) {
      continue
    }

    // A routine parent may stay only if this post needs one too.
    kept = urgent_ids.filter(
      id => needs_routine(board, phone, post.id) or not needs_routine(board, phone, id)
    )
    rival = bundle_json(board, phone, notices + phone.needs(board, kept + [post.id]), "8 bytes.")
    expect rival.size > max_bytes
  }
}

fn needs_routine(board: [Sent], phone: Phone, id: Int) -> Bool {
  phone.needs(board, [id]).any(post => not post.counts_as_urgent())
}

fn make_post(
  author: TestClient,
  from: Str,
  priority: Str,
  texts: [Str],
  parent: Int?,
  replaces: Int? = none,
  expires: Int? = none,
) -> Sent {
  (headline, summary, body) = (texts[0], texts[1], texts[2])
  id = author.post("/posts", draft(headline, priority, summary, body, parent, replaces, expires))
    .int_at("id")
  Sent { id, parent, priority, from, at: Clock.now().seconds(), expires, headline, summary, body }
}

// A slip of one byte shows only at one allowance, which a generated history seldom asks for. Here
// the first few headlines take a digit off both a count and the bytes, alone or with their parent.
test "every allowance keeps the rules as the waiting numbers lose digits" with scenarios {
  set_time_limit(120s)
  parent = each(none, some(1))
  with_server(() => {
    (ann, reader) = (worker("ann"), worker("reader"))
    var board: List<Sent> = [make_post(ann, "ann", "routine", ["Lunch", "s", "b"], none)]
    for _ in 0..10 {
      board.push(make_post(ann, "ann", "urgent", ["Go", "s", "b"], parent))
    }

    for bytes in 91..400 { check_bundle(board, Phone {}, ask(reader, bytes), bytes) }
  })
}

// The first withdrawal stands, and only the member who made it needs no notice.
fn mark_withdrawn(edit post: Sent, edit phone: Phone, is_by_reader: Bool, replaced_by: Int?) {
  if post.withdrawn is not none { return }
  post = Sent { ..post, withdrawn: true, replaced_by }
  if is_by_reader { phone.knows_withdrawn.add(post.id) }
}

// Here the first notice takes a digit off their count, and the last takes the count away.
test "every allowance keeps the rules as notices run out" with scenarios {
  set_time_limit(120s)
  urgent_count = each(0, 5, 10)
  with_server(() => {
    (sita, reader) = (admin(), worker("reader"))
    var board = List<Sent>(), phone = Phone {}
    for at in 0..10 {
      priority = if at < urgent_count { "urgent" } else { "routine" }
      board.push(make_post(reader, "reader", priority, ["Go", "s", "b"], none))
    }

    phone.keep(board)
    board.push(make_post(sita, "sita", "urgent", ["Stay", "s", "b"], none, replaces: 3))
    mark_withdrawn(edit board[2], edit phone, false, 11)
    for edit post in board[..10] {
      _ = withdraw(sita, post.id)
      mark_withdrawn(edit post, edit phone, false, none)
    }

    for bytes in 100..500 { check_bundle(board, phone, ask(reader, bytes), bytes) }
  })
}

// The wanted posts are a reply under a withdrawn post, an urgent post and one that's owed a notice.
test "every allowance keeps the rules when posts are wanted" with scenarios {
  set_time_limit(120s)
  want = each([4, 5, 2], [2, 5, 4])
  with_server(() => {
    (sita, reader) = (admin(), worker("reader"))
    var board = List<Sent>(), phone = Phone {}
    for priority in ["urgent", "routine"] {
      board.push(make_post(reader, "reader", priority, ["Go", "s", "b"], none))
    }

    phone.keep(board)
    for (priority, parent) in [
      ("routine", none),
      ("routine", some(3)),
      ("urgent", none),
      ("urgent", none),
    ] {
      board.push(make_post(sita, "sita", priority, ["Stay", "In short.", "At length."], parent))
    }

    for edit post in board[..3] {
      _ = withdraw(sita, post.id)
      mark_withdrawn(edit post, edit phone, false, none)
    }

    for bytes in 100..620 {
      check_bundle(board, phone, ask(reader, bytes, want: want), bytes, want)
    }
  })
}

// The reader has only seen posts 1 to 4. Replies need the first three's headlines, which may come
// with their notices or after them.
test "every allowance keeps the rules when a notice and its headline are both waiting"
    with scenarios {
  set_time_limit(120s)
  (priority, want) = each(("urgent", [6]), ("routine", [2]), ("routine", [4]))
  with_server(() => {
    (sita, reader) = (admin(), worker("reader"))
    var board = List<Sent>(), phone = Phone {}
    for each_priority in [priority, "routine", "urgent", "routine"] {
      board.push(make_post(sita, "sita", each_priority, ["Go", "s", "b"], none))
    }

    phone.see(posts_in(ask(reader, 1_000)))
    for edit post in board {
      _ = withdraw(sita, post.id)
      mark_withdrawn(edit post, edit phone, false, none)
    }

    for (parent, reply_priority) in [(1, "urgent"), (2, "routine"), (3, "routine")] {
      board.push(make_post(sita, "sita", reply_priority, ["Why?", "s", "b"], parent))
    }

    for bytes in 100..750 {
      check_bundle(board, phone, ask(reader, bytes, want: want), bytes, want)
    }
  })
}

table Wording | text: Str {
  short       | "Ok"
  nepali      | "पहिरोले बाटो बन्द छ"
  escaped     | "\"Go\"\n\\back\u{1}"
  long        | "The upper trail is closed until the engineers have looked at the second bridge, so go round by the river"
}

type Author = ann | raj | reader
data NewPost { author: Author, is_urgent: Bool, parent: u8?, texts: [Wording; 3], expires: Bool }
type Allowance = Int where 110 <= it <= 900
type Picks = List<u8> where it.size <= 20

type Action =
  | post(NewPost, u8?)  // It may replace an earlier one.
  | withdraw(Author, u8)
  | hour_passes
  | clock_goes_back
  | ask(Allowance)
  | ask_and_confirm(Allowance, u8)
  | want(Allowance, Picks)
  | confirm(u8)
  | fetch(u8)
  | crash

type Actions = List<Action> where it.size <= 20

test "every bundle keeps the rules, and the reader catches up in the end" (
  backlog: [NewPost; 8],
  actions: Actions,
) with scenarios {
  set_time_limit(5m)
  with_server(() => {
    for author in Author.all { _ = add_member(admin(), author.name, "coordinator") }
    authors = Author.all.map(author => log_in_as(author.name))
    reader = authors[Int(Author.reader)]
    var board = List<Sent>(), phone = Phone {}, bundles: List<Reply> = [ask(reader, 110)]

    for action in backlog.map(new => Action.post(new, none)) + actions {
      match action {
        :post(new, replaced) => {
          priority = if new.is_urgent { "urgent" } else { "routine" }
          parent = if board.is_empty() {
            none
          } else {
            new.parent.map(back => board.size - Int(back) % board.size)
          }

          texts = new.texts.map(wording => wording.text)
          replaces = replaced.map(back => board.size - Int(back) % board.size)
          expires = if new.expires { some(seconds_in(1h)) } else { none }
          author = authors[Int(new.author)]
          post = make_post(author, new.author.name, priority, texts, parent, replaces, expires)
          if replaces is some(id) {
            mark_withdrawn(edit board[id - 1], edit phone, new.author is :reader, post.id)
          }

          if new.author is :reader { phone.keep([post]) }
          board.push(post)
        }
        :withdraw(member, back) => {
          id = board.size - Int(back) % board.size
          expect withdraw(authors[Int(member)], id).status() == 204
          mark_withdrawn(edit board[id - 1], edit phone, member is :reader, none)
        }
        :hour_passes => move_clock(1h)
        :clock_goes_back => move_clock(0s - 1h)
        :ask(bytes) => {
          bundle = ask(reader, bytes)
          check_bundle(board, phone, bundle, bytes)
          expect ask(reader, bytes).body == bundle.body
          phone.see(posts_in(bundle))
          bundles.push(bundle)
        }
        :ask_and_confirm(bytes, back) => {
          earlier = recent(bundles, back)
          bundle = ask(reader, bytes, earlier.text_at("id"))
          phone.keep(posts_in(earlier))
          check_bundle(board, phone, bundle, bytes)
          phone.see(posts_in(bundle))
          bundles.push(bundle)
        }
        :want(bytes, picks) => {
          want = picks.map(back => board.size - Int(back) % board.size)
          bundle = ask(reader, bytes, want: want)
          check_bundle(board, phone, bundle, bytes, want)
          phone.see(posts_in(bundle))
          bundles.push(bundle)
        }
        :confirm(back) => {
          earlier = recent(bundles, back)
          expect confirm_bundle(reader, earlier.text_at("id")).status() == 204
          phone.keep(posts_in(earlier))
        }
        :fetch(back) => {
          // The headlines above a post are sent unless they've been confirmed, and none is marked.
          post = board[board.size - 1 - Int(back) % board.size]
          above = phone.needs(board, if post.parent is some(parent) { [parent] } else { [] })
          thread = posts_in(reader.get("/posts/{post.id}"))
          expect thread == above.reversed() + [post]
          phone.see(thread)
        }
        :crash => {
          kill()
          start([])
        }
      }
    }

    // Any one text fits in 400 bytes, so each bundle has to bring something.
    while phone.waiting(board).bytes > 0 {
      bundle = ask(reader, 400)
      check_bundle(board, phone, bundle, 400)
      expect not posts_in(bundle).is_empty()
      expect confirm_bundle(reader, bundle.text_at("id")).status() == 204
      phone.keep(posts_in(bundle))
    }

    expect board.all(post => post.has_ended() or phone.has.has((post.id, 2)))
    expect ask(reader, 400).int_at("waiting.bytes") == 0
  })
}

fn recent(bundles: [Reply], back: u8) -> Reply {
  bundles[bundles.size - 1 - Int(back) % bundles.size]
}
