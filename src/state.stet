// The stored data. Rows are kept in memory, and each change is synced to a log on disk before its
// response is sent.
part state_rules

import bitset { BitSet }
import server/saved_state { Tx }
import server/store
import ./accounts { Role }
import ./post { Listing, Post, PostId, Status, Withdrawal }
import ./reader { Reader }

pub data PostIndexes { by_author: store.Index<(Text, Moment)> }

pub PostIndexes is store.Indexes<PostId, Frozen<Post>> {
  fn add_keys(edit self, _id: PostId, post: Frozen<Post>) {
    @by_author.add((post.author_id, post.posted_at))
  }
}

pub type State {
  // The rows are frozen so that looking through them doesn't copy their text.
  pub posts: store.Table<PostId, Frozen<Post>, store.InMemory, PostIndexes> = store.Table(),
  pub withdrawals: store.Table<PostId, Withdrawal> = store.Table(),
  pub readers: store.Table<Text, Reader> = store.Table(),  // by member id

  // By member id, the posts whose headlines they've been sent without marks. This is kept apart
  // from their Reader, which may be far too large to write again for a fetch.
  pub sent: store.Table<Text, BitSet> = store.Table(),
}

// Older builds saved a `timeline`, to keep an expired post expired. Their data opens only while
// it's listed here.
pub State is store.Tables { removed = ["timeline"] }

pub const database = saved_state.Database<State>.new()

// Adds a post as the newest, withdraws any that it replaces, and returns its id.
pub fn State.add_post(edit self, take post: Post, replaces: PostId?) -> PostId {
  id = @posts.size() + 1
  if replaces is some(old_id) {
    @withdraw(old_id, Withdrawal { member_id: post.author_id, replaced_by: id })
  }

  @posts.insert(id, Frozen.of(post))
  id
}

// If the post is already withdrawn, the first withdrawal stands.
pub fn State.withdraw(edit self, id: PostId, take withdrawal: Withdrawal) {
  if not @withdrawals.has(id) { @withdrawals.insert(id, withdrawal) }
}

// A member has no row until they first ask for a bundle.
pub fn State.reader(self, member_id: Str) -> Reader { @readers.get(member_id) else Reader() }

pub fn State.sent_to(self, member_id: Str) -> BitSet { @sent.get(member_id) else BitSet() }

// Records that a member is being sent these posts' headlines, without marks.
pub fn State.record_sent(edit self, member_id: Str, ids: [PostId]) {
  claim every id: PostId {
    @sent_to(member_id).has(id) == ((old self).sent_to(member_id).has(id) or ids.has(id))
  }

  var sent = @sent_to(member_id)
  if ids.all(id => sent.has(id)) { return }
  for at, id in ids {
    invariant every other: PostId {
      sent.has(other) == (@sent_to(member_id).has(other) or ids[..at].has(other))
    }

    sent.add(id)
  }

  @sent.put(member_id, sent)
}

// The board as one reader sees it at one time. What they were sent is read once, for all its posts.
pub type View { state: read State, reader_id: Str, now: Moment, sent: BitSet }
  claim every id: PostId { @sent.has(id) == @state.sent_to(@reader_id).has(id) }

pub fn State.view(self, reader_id: Str, now: Moment) -> View {
  View { state: self, reader_id, now, sent: @sent_to(reader_id) }
}

pub fn View.listing(self, id: PostId, take post: Frozen<Post>) -> Listing {
  claim result.post == old post and @state.is_listed_truly(id, result, @reader_id, @now)

  was_sent_to_reader = @sent.has(id)
  if @state.withdrawals.get(id) is some(withdrawal) {
    status: Status = if withdrawal.replaced_by is some(by) { :replaced(by) } else { :withdrawn }
    is_withdrawn_by_reader = withdrawal.member_id == @reader_id
    return Listing { post, status, is_withdrawn_by_reader, was_sent_to_reader }
  }

  has_expired = post.expires_at is some(end) and end <= @now
  Listing { post, status: if has_expired { :expired } else { :current }, was_sent_to_reader }
}

pub spec fn State.is_listed_truly(
  self,
  id: PostId,
  listing: Listing,
  reader_id: Str,
  now: Moment,
) -> Bool {
  withdrawal = @withdrawals.row(id)
  is_past = listing.post.expires_at is some(end) and end <= now
  listing.is_withdrawn_by_reader == (withdrawal is some(row) and row.member_id == reader_id)
    and listing.was_sent_to_reader == @sent_to(reader_id).has(id)
    and match listing.status {
      :current => withdrawal is none and not is_past
      :expired => withdrawal is none and is_past
      :withdrawn => withdrawal is some(row) and row.replaced_by is none
      :replaced(by) => withdrawal is some(row) and row.replaced_by == some(by)
    }
}

// Every post, from post 1 on.
pub fn State.board(self, reader_id: Str, now: Moment) -> List<Listing> {
  claim if @is_numbered() {
    result.size == @posts.size() and every at, listing in result {
      @posts.row(at + 1) == some(listing.post) and @is_listed_truly(at + 1, listing, reader_id, now)
    }
  }

  proof ids_are_positions(@posts.entries().map(row => row.0))
  posts = @posts.all().values()
  view = @view(reader_id, now)
  var board = List<Listing>()
  board.reserve(posts.size)
  for at, post in take posts { board.push(view.listing(at + 1, post)) }

  board
}

proof fn ids_are_positions(ids: [Int]) {
  claim if (every at in 1..ids.size { ids[at - 1] < ids[at] })
      and ids.all(id => 1 <= id <= ids.size) {
    every at, id in ids { id == at + 1 }
  }
}

// The library calls this as the member who was removed.
pub fn State.remove_member(edit self, edit tx: Tx, _member_id: Str) {
  // A new table won't compile until it's listed here.
  State { posts: _, withdrawals: _, readers: _, sent: _ } = self
  if tx.members.get(tx.user_id) is not none { panic("a member is removed before their rows are") }
  @readers.remove(tx.user_id)
  @sent.remove(tx.user_id)
}

pub fn State.posts_since(self, author_id: Str, since: Moment) -> List<Frozen<Post>> {
  @posts.all_by(it => it.by_author).under(author_id).after((author_id, since)).values()
}

// Returns a post's parent, that post's parent, and so on up to the start of its thread.
pub fn State.ancestors(self, post: Post) -> List<(PostId, Frozen<Post>)> {
  var found = List<(PostId, Frozen<Post>)>(), next = post.parent
  while next is some(id) {
    ancestor = @posts.get(id) else panic("the rules keep every parent on the board")
    next = ancestor.parent
    found.push((id, ancestor))
  }

  found
}
