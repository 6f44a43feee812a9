// A model of a reader's phone: what it has, and what it's owed. Like the rest of this folder, it
// works from the JSON alone, and shares no code with the server.
import json { Json }
import server/scenarios { Reply }

// The JSON for some or all of a post. A `board` has the whole of each, from post 1 on.
pub data Entry is Json {
  id: Int,
  parent: Int? = none,
  priority: Text? = none,
  from: Text? = none,
  at: Int? = none,
  expires: Int? = none,
  headline: Text? = none,
  summary: Text? = none,
  body: Text? = none,
  withdrawn: Bool? = none,
  replaced_by: Int? = none,
}

pub type Part = headline | summary | body

pub fn Entry.text(self, part: Part) -> Text? {
  match part {
    :headline => @headline
    :summary => @summary
    :body => @body
  }
}

pub fn Entry.parts(self) -> List<Part> { Part.all.filter(part => @text(part) is not none) }

pub fn Entry.has_ended(self) -> Bool {
  @withdrawn is not none or (@expires is some(end) and end <= Clock.now().seconds())
}

pub fn Entry.counts_as_urgent(self) -> Bool { @priority == "urgent" and not @has_ended() }
pub fn Entry.is_notice(self) -> Bool { @parts().is_empty() }

pub fn Entry.notice(self) -> Entry {
  Entry { id: @id, withdrawn: @withdrawn, replaced_by: @replaced_by }
}

pub fn posts_in(bundle: Reply) -> List<Entry> { json.decode<List<Entry>>(bundle.json_at("posts")) }

// Joins the entries that are for the same post.
pub fn merged(entries: [Entry]) -> List<Entry> {
  var by_id = Map<Int, Entry>()
  for entry in entries {
    edit kept = by_id.get_or_insert(entry.id, entry)
    if kept.is_notice() { kept = entry }
    if entry.summary is not none { kept.summary = entry.summary }
    if entry.body is not none { kept.body = entry.body }
  }

  by_id.values()
}

// `texts` lists each part that the reader has, by its post's id.
// `was_sent` lists each post whose headline came without marks, whether it was confirmed or not.
pub type Phone {
  texts: Set<(Int, Part)> = Set(),
  was_sent: Set<Int> = Set(),
  knows_withdrawn: Set<Int> = Set(),
}

pub fn Phone.new() -> Phone { Phone {} }

pub fn Phone.note_sent(edit self, posts: [Entry]) {
  for post in posts {
    if post.headline is not none and post.withdrawn is none { @was_sent.add(post.id) }
  }
}

pub fn Phone.keep(edit self, posts: [Entry]) {
  for post in posts {
    if post.withdrawn is not none { @knows_withdrawn.add(post.id) }
    for part in post.parts() { @texts.add((post.id, part)) }
  }
}

pub fn Phone.has(self, id: Int, part: Part) -> Bool { @texts.has((id, part)) }

// The headlines that the phone needs in order to show these posts' headlines.
pub fn Phone.needs(self, board: [Entry], ids: [Int]) -> List<Entry> {
  var needed = Set.of(ids), headlines = List<Entry>()
  for post in reverse board {
    if not needed.has(post.id) or @has(post.id, :headline) { continue }
    headlines.push(Entry { ..post, summary: none, body: none })
    if post.parent is some(parent) { needed.add(parent) }
  }

  headlines
}

pub fn Phone.is_owed_notice(self, post: Entry) -> Bool {
  post.withdrawn is not none
    and (@has(post.id, :headline) or @was_sent.has(post.id))
    and not @knows_withdrawn.has(post.id)
}

// What's still to be sent of a post, if anything is.
pub fn Phone.lacks(self, board: [Entry], post: Entry) -> Entry? {
  if post.has_ended() {
    current_ids = board.filter(each => not each.has_ended()).map(each => each.id)
    headline = @needs(board, current_ids).first_where(each => each.id == post.id)
    return if headline is none and @is_owed_notice(post) { post.notice() } else { headline }
  }

  if @has(post.id, :body) { return none }
  if not @has(post.id, :headline) { return post }
  summary = if @has(post.id, :summary) { none } else { post.summary }
  Entry { id: post.id, summary, body: post.body }
}

pub data Waiting is Json { urgent: List<Int>, routine: List<Int>, bytes: Int, notices: Int? }

pub fn Phone.waiting(self, board: [Entry]) -> Waiting {
  unsent = board.filter_map(post => @lacks(board, post))
  notices = board.count(post => @is_owed_notice(post))
  Waiting {
    urgent: count_texts(unsent.filter(rest => board[rest.id - 1].counts_as_urgent())),
    routine: count_texts(unsent.filter(rest => not board[rest.id - 1].counts_as_urgent())),
    bytes: unsent.sum(rest => ",".size + json.encode(rest).size),
    notices: if notices > 0 { notices } else { none },
  }
}

fn count_texts(posts: [Entry]) -> List<Int> {
  Part.all.map(part => posts.count(post => post.text(part) is not none))
}
