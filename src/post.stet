// A post, as it's stored.
import json { Json }
import server/store

// Posts are numbered from 1, in the order that they were saved. The whole team sees all of them, so
// there's nothing to guess, and a small number costs a reader few bytes.
pub type PostId = Int where it >= 1

pub type Priority = urgent | routine
pub Priority is Json

// How much of a post someone has, or is sent. Each depth includes those before it, except that no
// text includes a notice.
//
// Two are for a withdrawn post. `notice` stands for its marks alone, and `marks` for its headline
// and its marks. That counts as the deepest, since someone who has those is never sent any more of
// that post.
pub type Depth = nothing | notice | headline | summary | body | marks

pub fn Depth.includes(self, part: Depth) -> Bool {
  if part is :notice { self is :notice | :marks } else { Int(self) >= Int(part) }
}

pub fn Depth.has_headline(self) -> Bool { @includes(:headline) }

// How much someone has who has both of these.
pub fn Depth.plus(self, other: Depth) -> Depth {
  claim every depth: Depth {
    depth.includes(result) == (depth.includes(self) and depth.includes(other))
  }

  if @includes(other) { self } else if other.includes(self) { other } else { :marks }
}

// A text that's kept as a JSON string, with its quotes and escapes. Its size is then just what it
// costs to send, so a bundle can be planned without encoding all that's unread.
pub type Quoted { pub readonly json: Text }
pub Quoted is store.Row, Equal

pub fn Quoted.new(text: Str) -> Quoted { Quoted { json: json.quote(text) } }

pub data Post {
  author_id: Text,
  author_name: Quoted,  // The post keeps this after its author has left the team.
  posted_at: Moment,
  parent: PostId?,
  priority: Priority,
  headline: Quoted,
  summary: Quoted,
  body: Quoted,
  expires_at: Moment? = none,
}

// This is kept apart from its post, which never changes.
pub data Withdrawal { member_id: Text, replaced_by: PostId? }

// A post that has expired and been withdrawn too counts as withdrawn.
pub type Status = current | expired | withdrawn | replaced(PostId)

pub fn Status.is_withdrawn(self) -> Bool { self is :withdrawn | :replaced(_) }

// A post, and what has become of it. Packing holds one for each post, so it's kept small.
pub data Listing {
  post: Frozen<Post>,
  status: Status,
  is_withdrawn_by_reader: Bool = false,
  was_sent_to_reader: Bool = false,  // without its marks, whether or not they confirmed it
}
