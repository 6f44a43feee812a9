// The stored data, and the rules that it follows. Rows are kept in memory, and each change is
// synced to a log on disk before its response is sent.
import bitset { BitSet }
import server/saved_state { Tx }
import server/store
import ./accounts { Role }
import ./post { Listing, Post, PostId, Status, Withdrawal }
import ./reader { Reader }

pub data PostIndexes { by_author: store.Index<(Text, Moment)> }

pub PostIndexes is store.Indexes<PostId, Frozen<Post>> {
  fn add_keys(edit self, _id: PostId, post: Frozen<Post>) {
    @by_author.add((post.author_id, post.posted_at))
  }
}

pub type State {
  // The rows are frozen so that looking through them doesn't copy their text.
  pub posts: store.Table<PostId, Frozen<Post>, store.InMemory, PostIndexes> = store.Table(),
  pub withdrawals: store.Table<PostId, Withdrawal> = store.Table(),
  pub readers: store.Table<Text, Reader> = store.Table(),  // by member id

  // By member id, the posts whose headlines they've been sent without marks. This is kept apart
  // from their Reader, which may be far too large to write again for a fetch.
  pub sent: store.Table<Text, BitSet> = store.Table(),
}

pub State is store.Tables { removed = ["timeline"] }

pub const database = saved_state.Database<State>.new()

// A member has no row until they first ask for a bundle.
pub fn State.reader(self, member_id: Str) -> Reader { @readers.get(member_id) else Reader() }

pub fn State.sent_to(self, member_id: Str) -> BitSet { @sent.get(member_id) else BitSet() }

// Records that a member is being sent these posts' headlines, without marks.
pub fn State.record_sent(edit self, member_id: Str, ids: [PostId]) {
  claim every id: PostId {
    @sent_to(member_id).has(id) == ((old self).sent_to(member_id).has(id) or ids.has(id))
  }

  var sent = @sent_to(member_id)
  if ids.all(id => sent.has(id)) { return }
  for at, id in ids {
    invariant every other: PostId {
      sent.has(other) == (@sent_to(member_id).has(other) or ids[..at].has(other))
    }

    sent.add(id)
  }

  @sent.put(member_id, sent)
}

// `sent` is what `sent_to` returns for this reader.
pub fn State.listing(
  self,
  id: PostId,
  take post: Frozen<Post>,
  reader_id: Str,
  sent: BitSet,
  now: Moment,
) -> Listing {
  proved require sent.has(id) == @sent_to(reader_id).has(id)
  claim result.post == old post and @is_listed_truly(id, result, reader_id, now)

  was_sent_to_reader = sent.has(id)
  if @withdrawals.get(id) is some(withdrawal) {
    status: Status = if withdrawal.replaced_by is some(by) { :replaced(by) } else { :withdrawn }
    is_withdrawn_by_reader = withdrawal.member_id == reader_id
    return Listing { post, status, is_withdrawn_by_reader, was_sent_to_reader }
  }

  has_expired = post.expires_at is some(end) and end <= now
  Listing { post, status: if has_expired { :expired } else { :current }, was_sent_to_reader }
}

pub spec fn State.is_listed_truly(
  self,
  id: PostId,
  listing: Listing,
  reader_id: Str,
  now: Moment,
) -> Bool {
  withdrawal = @withdrawals.row(id)
  is_past = listing.post.expires_at is some(end) and end <= now
  listing.is_withdrawn_by_reader == (withdrawal is some(row) and row.member_id == reader_id)
    and listing.was_sent_to_reader == @sent_to(reader_id).has(id)
    and match listing.status {
      :current => withdrawal is none and not is_past
      :expired => withdrawal is none and is_past
      :withdrawn => withdrawal is some(row) and row.replaced_by is none
      :replaced(by) => withdrawal is some(row) and row.replaced_by == some(by)
    }
}

// Every post, from post 1 on.
pub fn State.board(self, reader_id: Str, now: Moment) -> List<Listing> {
  claim if @is_numbered() {
    result.size == @posts.size() and every at, listing in result {
      @posts.row(at + 1) == some(listing.post) and @is_listed_truly(at + 1, listing, reader_id, now)
    }
  }

  proof ids_are_positions(@posts.entries().map(row => row.0))
  posts = @posts.all().values()
  sent = @sent_to(reader_id)
  var board = List<Listing>()
  board.reserve(posts.size)
  for at, post in take posts { board.push(@listing(at + 1, post, reader_id, sent, now)) }

  board
}

// The library calls this as the member who was removed.
pub fn State.remove_member(edit self, edit tx: Tx, _member_id: Str) {
  // A new table won't compile until it's listed here.
  State { posts: _, withdrawals: _, readers: _, sent: _ } = self
  if tx.members.get(tx.user_id) is not none { panic("a member is removed before their rows are") }
  @readers.remove(tx.user_id)
  @sent.remove(tx.user_id)
}

pub fn State.posts_since(self, author_id: Str, since: Moment) -> List<Frozen<Post>> {
  @posts.all_by(it => it.by_author).under(author_id).after((author_id, since)).values()
}

// Returns a post's parent, that post's parent, and so on up to the start of its thread.
pub fn State.ancestors(self, post: Post) -> List<(PostId, Frozen<Post>)> {
  var found = List<(PostId, Frozen<Post>)>(), next = post.parent
  while next is some(id) {
    ancestor = @posts.get(id) else panic("the rules keep every parent on the board")
    next = ancestor.parent
    found.push((id, ancestor))
  }

  found
}

// The posts are numbered from 1 to their count.
pub spec fn State.is_numbered(self) -> Bool {
  every id: PostId {
    if @posts.row(id) is not none { id <= @posts.size() }
  }
}

proof fn ids_are_positions(ids: [Int]) {
  claim if (every at in 1..ids.size { ids[at - 1] < ids[at] })
      and ids.all(id => 1 <= id <= ids.size) {
    every at, id in ids { id == at + 1 }
  }
}

pub proof fn new_state_is_numbered() { claim State {}.is_numbered() }

pub State is saved_state.Stored {
  keeps_members = true

  // This runs after every change, whichever route made it. If a rule is broken, nothing is saved.
  fn rules(before: State, after: State, edit tx: Tx) {
    // A new table won't compile until it's listed here.
    State { posts, withdrawals, readers, sent } = after

    posts_are_fixed = posts.all_old_rows(before.posts, _ => false)
    kept_posts_are_fixed = tx.keeps_rule("a post is never changed or removed", posts_are_fixed)
    proved require kept_posts_are_fixed

    no_gaps = posts.all_changes(before.posts, (id, _, _) => id <= posts.size())
    kept_no_gaps = tx.keeps_rule("posts are numbered without gaps", no_gaps)
    proved require kept_no_gaps

    parent_is_earlier = posts.all_changes(before.posts, (id, _, post) => {
      if post?.parent is some(parent) { parent < id } else { true }
    })

    // This one's proof needs the numbering, so it's below.
    tx.guard_rule("a reply comes after its parent", parent_is_earlier)

    true_author = posts.all_new_values(before.posts, post => post.author_id, id => id == tx.user_id)
    kept_true_author = tx.keeps_rule("a post's author is the member who sent it", true_author)
    proved require kept_true_author

    first_stands = withdrawals.all_old_rows(before.withdrawals, _ => false)
    kept_first_stands = tx.keeps_rule("a withdrawal is never changed or removed", first_stands)
    proved require kept_first_stands

    may_withdraw = withdrawals.all_changes(before.withdrawals, (id, _, withdrawal) => {
      post = before.posts.get(id) else return false
      withdrawal?.member_id == tx.user_id
        and (post.author_id == tx.user_id or tx.role >= Role.coordinator.rank)
    })

    kept_may_withdraw = tx.keeps_rule("only its author or staff withdraw a post", may_withdraw)
    proved require kept_may_withdraw

    replaced_by_new = withdrawals.all_changes(before.withdrawals, (_, _, withdrawal) => {
      id = withdrawal?.replaced_by else return true
      posts.has(id) and not before.posts.has(id)
    })

    kept_replaced_by_new =
      tx.keeps_rule("a replacement is added in the same change", replaced_by_new)
    proved require kept_replaced_by_new

    only_own_row = readers.all_changes(before.readers, (id, _, _) => id == tx.user_id)
    kept_only_own_row = tx.keeps_rule("only a member changes what they've received", only_own_row)
    proved require kept_only_own_row

    // A bundle is packed before its offer is saved, and counts on the reader still having all this.
    only_gains = readers.all_changes(before.readers, (id, old_row, new_row) => {
      was = old_row else return true
      if new_row is some(reader) { reader.has_all_of(was) } else { tx.members.get(id) is none }
    })

    kept_only_gains = tx.keeps_rule("a member never loses what they've received", only_gains)
    proved require kept_only_gains

    // Forgetting that a post was sent would lose its notice.
    sent_only_grows = sent.all_changes(before.sent, (id, old_row, new_row) => {
      id == tx.user_id
        and if new_row is some(ids) {
          ids.has_all(old_row else BitSet())
        } else {
          tx.members.get(id) is none
        }
    })

    kept_sent_only_grows =
      tx.keeps_rule("only a member adds to what they were sent, and it stays", sent_only_grows)
    proved require kept_sent_only_grows

    // Whoever adds a member knows their password, and so could go on using their role.
    may_give_roles = tx.members.new_roles().all(given => {
      given.role == Role.worker.rank or tx.role >= max(given.role, Role.admin.rank)
    })

    tx.guard_rule("only an admin adds staff, and none who outrank them", may_give_roles)

    if not tx.skips_proof {
      proved require if before.is_numbered() { after.is_numbered() and parent_is_earlier }

      // Nothing counts as read unless this change confirmed a bundle that had it.
      proved require every id: Text {
        if readers.row(id) is some(reader) {
          reader.gained_by_confirming(before.readers.row(id) else Reader())
        }
      }
    }
  }
}
