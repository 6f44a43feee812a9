// A post, as it's stored.
import json { Json }
import server/store

// Posts are numbered from 1, in the order that they were saved. The whole team sees all of them, so
// there's nothing to guess, and a small number costs a reader few bytes.
pub type PostId = Int where it >= 1

pub type Priority = urgent | routine
pub Priority is Json

// A text that's kept as a JSON string, with its quotes and escapes. Its size is then just what it
// costs to send, so a bundle can be planned without encoding all that's unread.
pub type Quoted { pub readonly json: Text }
pub Quoted is store.Row, Equal

pub fn Quoted.new(text: Str) -> Quoted { Quoted { json: json.quote(text) } }

pub data Post {
  author_id: Text,
  author_name: Quoted,  // The post keeps this after its author has left the team.
  posted_at: Moment,
  parent: PostId?,
  priority: Priority,
  headline: Quoted,
  summary: Quoted,
  body: Quoted,
  expires_at: Moment? = none,
}

// This is kept apart from its post, which never changes.
pub data Withdrawal { member_id: Text, replaced_by: PostId? }

// A post that has expired and been withdrawn too counts as withdrawn.
pub type Status = current | expired | withdrawn | replaced(PostId)

pub fn Status.is_withdrawn(self) -> Bool { self is :withdrawn | :replaced(_) }

// A post, and what has become of it. Packing holds one for each post, so it's kept small.
pub data Listing {
  post: Frozen<Post>,
  status: Status,
  is_withdrawn_by_reader: Bool = false,
  was_sent_to_reader: Bool = false,  // without its marks, whether or not they confirmed it
}
