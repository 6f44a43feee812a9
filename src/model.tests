// Plays a reader's phone against the real server, and holds each bundle to SPEC.md's rules. It
// works from the JSON alone, and shares no code with the server.
import json { Json }
import server/scenarios { Reply, TestClient, kill, start }
import ./scenes { ask, confirm_bundle, draft, with_server, worker }

// A post, or the parts of one that were sent.
data Sent is Json {
  id: Int,
  parent: Int? = none,
  priority: Text? = none,
  from: Text? = none,
  at: Int? = none,
  headline: Text? = none,
  summary: Text? = none,
  body: Text? = none,
}

fn Sent.texts(self) -> [Text?; 3] { [@headline, @summary, @body] }

// `has` lists each text that the reader has, by its post's id and its place in `texts`.
type Phone { has: Set<(Int, Int)> = Set() }

fn Phone.keep(edit self, posts: [Sent]) {
  for post in posts {
    for part, text in post.texts() {
      if text is not none { @has.add((post.id, part)) }
    }
  }
}

fn Phone.has_headline(self, id: Int) -> Bool { @has.has((id, 0)) }

// The headlines that the phone needs in order to show these posts' headlines.
fn Phone.needs(self, board: [Sent], ids: [Int]) -> List<Sent> {
  var needed = Set.of(ids), headlines = List<Sent>()
  for post in reverse board {
    if not needed.has(post.id) or @has_headline(post.id) { continue }
    headlines.push(Sent { ..post, summary: none, body: none })
    if post.parent is some(parent) { needed.add(parent) }
  }

  headlines
}

// The parts of a post that the phone lacks, if there are any.
fn Phone.lacks(self, post: Sent) -> Sent? {
  if @has.has((post.id, 2)) { return none }
  if not @has_headline(post.id) { return post }
  summary = if @has.has((post.id, 1)) { none } else { post.summary }
  Sent { id: post.id, summary, body: post.body }
}

data Waiting is Json { urgent: List<Int>, routine: List<Int>, bytes: Int }

fn Phone.waiting(self, board: [Sent]) -> Waiting {
  Waiting {
    urgent: @count_missing(board, "urgent"),
    routine: @count_missing(board, "routine"),
    bytes: board.filter_map(post => @lacks(post)).sum(rest => ",".size + json.encode(rest).size),
  }
}

fn Phone.count_missing(self, board: [Sent], priority: Str) -> List<Int> {
  List.filled_by(3, part => {
    board.count(post => post.priority == priority and not @has.has((post.id, part)))
  })
}

data Bundle is Json { posts: List<Sent>, waiting: Waiting, id: Text }

// The JSON of a bundle that has these posts, with no byte to spare.
fn bundle_json(board: [Sent], phone: Phone, posts: [Sent], id: Str) -> Text {
  var after = copy phone
  after.keep(posts)
  json.encode(Bundle { posts, waiting: after.waiting(board), id })
}

fn posts_in(bundle: Reply) -> List<Sent> { json.decode<List<Sent>>(bundle.json_at("posts")) }

fn check_bundle(board: [Sent], phone: Phone, bundle: Reply, max_bytes: Int) {
  expect bundle.bytes().size <= max_bytes
  expect bundle.body == bundle_json(board, phone, posts_in(bundle), bundle.text_at("id"))

  var after = copy phone
  for sent in posts_in(bundle) {
    post = board[sent.id - 1]
    if post.parent is some(parent) { expect after.has_headline(parent) }
    if sent.headline is not none {
      expect sent == Sent { ..post, summary: sent.summary, body: sent.body }
    }

    after.keep([sent])
    for part, text in sent.texts() {
      if text is none { continue }
      expect text == post.texts()[part] and not phone.has.has((post.id, part))
      expect part == 0 or after.has.has((post.id, part - 1))
    }
  }

  check_urgency(board, phone, bundle, max_bytes)
}

// An urgent headline that's left waiting wouldn't fit even if the routine text were taken out.
fn check_urgency(board: [Sent], phone: Phone, bundle: Reply, max_bytes: Int) {
  urgent_ids = posts_in(bundle).filter(post => post.priority == "urgent").map(post => post.id)
  for post in board {
    if post.priority != "urgent" or phone.has_headline(post.id) or urgent_ids.has(post.id) {
      continue
    }

    // A routine parent may stay only if this post needs one too.
    kept = urgent_ids.filter(
      id => needs_routine(board, phone, post.id) or not needs_routine(board, phone, id)
    )
    rival = bundle_json(board, phone, phone.needs(board, kept + [post.id]), "8 bytes.")
    expect rival.size > max_bytes
  }
}

fn needs_routine(board: [Sent], phone: Phone, id: Int) -> Bool {
  phone.needs(board, [id]).any(post => post.priority == "routine")
}

fn make_post(author: TestClient, from: Str, priority: Str, texts: [Str], parent: Int?) -> Sent {
  (headline, summary, body) = (texts[0], texts[1], texts[2])
  id = author.post("/posts", draft(headline, priority, summary, body, parent)).int_at("id")
  Sent { id, parent, priority, from, at: Clock.now().seconds(), headline, summary, body }
}

// A slip of one byte shows only at one allowance, which a generated history seldom asks for. Here
// the first few headlines take a digit off both a count and the bytes, alone or with their parent.
test "every allowance keeps the rules as the waiting numbers lose digits" with scenarios {
  set_time_limit(120s)
  parent = each(none, some(1))
  with_server(() => {
    (ann, reader) = (worker("ann"), worker("reader"))
    var board: List<Sent> = [make_post(ann, "ann", "routine", ["Lunch", "s", "b"], none)]
    for _ in 0..10 {
      board.push(make_post(ann, "ann", "urgent", ["Go", "s", "b"], parent))
    }

    for bytes in 91..400 { check_bundle(board, Phone {}, ask(reader, bytes), bytes) }
  })
}

table Wording | text: Str {
  short       | "Ok"
  nepali      | "पहिरोले बाटो बन्द छ"
  escaped     | "\"Go\"\n\\back\u{1}"
  long        | "The upper trail is closed until the engineers have looked at the second bridge, so go round by the river"
}

type Author = ann | raj | reader
data NewPost { author: Author, is_urgent: Bool, parent: u8?, texts: [Wording; 3] }
type Allowance = Int where 110 <= it <= 900

type Action =
  | post(NewPost)
  | ask(Allowance)
  | ask_and_confirm(Allowance, u8)
  | confirm(u8)
  | fetch(u8)
  | crash

type Actions = List<Action> where it.size <= 20

test "every bundle keeps the rules, and the reader catches up in the end" (
  backlog: [NewPost; 8],
  actions: Actions,
) with scenarios {
  set_time_limit(5m)
  with_server(() => {
    authors = Author.all.map(author => worker(author.name))
    reader = authors[Int(Author.reader)]
    var board = List<Sent>(), phone = Phone {}, bundles: List<Reply> = [ask(reader, 110)]

    for action in backlog.map(new => Action.post(new)) + actions {
      match action {
        :post(new) => {
          priority = if new.is_urgent { "urgent" } else { "routine" }
          parent = if board.is_empty() {
            none
          } else {
            new.parent.map(back => board.size - Int(back) % board.size)
          }

          texts = new.texts.map(wording => wording.text)
          post = make_post(authors[Int(new.author)], new.author.name, priority, texts, parent)
          if new.author is :reader { phone.keep([post]) }
          board.push(post)
        }
        :ask(bytes) => {
          bundle = ask(reader, bytes)
          check_bundle(board, phone, bundle, bytes)
          expect ask(reader, bytes).body == bundle.body
          bundles.push(bundle)
        }
        :ask_and_confirm(bytes, back) => {
          earlier = recent(bundles, back)
          bundle = ask(reader, bytes, earlier.text_at("id"))
          phone.keep(posts_in(earlier))
          check_bundle(board, phone, bundle, bytes)
          bundles.push(bundle)
        }
        :confirm(back) => {
          earlier = recent(bundles, back)
          expect confirm_bundle(reader, earlier.text_at("id")).status() == 204
          phone.keep(posts_in(earlier))
        }
        :fetch(back) => {
          // The headlines above a post are sent unless they've been confirmed, and none is marked.
          post = board[board.size - 1 - Int(back) % board.size]
          above = phone.needs(board, if post.parent is some(parent) { [parent] } else { [] })
          expect posts_in(reader.get("/posts/{post.id}")) == above.reversed() + [post]
        }
        :crash => {
          kill()
          start([])
        }
      }
    }

    // Any one text fits in 400 bytes, so each bundle has to bring something.
    while phone.has.size < board.size * 3 {
      bundle = ask(reader, 400)
      check_bundle(board, phone, bundle, 400)
      expect not posts_in(bundle).is_empty()
      expect confirm_bundle(reader, bundle.text_at("id")).status() == 204
      phone.keep(posts_in(bundle))
    }

    expect ask(reader, 400).int_at("waiting.bytes") == 0
  })
}

fn recent(bundles: [Reply], back: u8) -> Reply {
  bundles[bundles.size - 1 - Int(back) % bundles.size]
}
