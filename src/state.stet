// The stored data, and the rules that it follows. Rows are kept in memory, and each change is
// synced to a log on disk before its response is sent.
import server/saved_state { Tx }
import server/store
import ./post { Post, PostId }
import ./reader { Reader }

pub data PostIndexes { by_author: store.Index<(Text, Moment)> }

pub PostIndexes is store.Indexes<PostId, Frozen<Post>> {
  fn add_keys(edit self, _id: PostId, post: Frozen<Post>) {
    @by_author.add((post.author_id, post.posted_at))
  }
}

pub type State {
  // The rows are frozen so that looking through them doesn't copy their text.
  pub posts: store.Table<PostId, Frozen<Post>, store.InMemory, PostIndexes> = store.Table(),
  pub readers: store.Table<Text, Reader> = store.Table(),  // by member id
}

pub State is store.Tables

pub const database = saved_state.Database<State>.new()

// A member has no row until they first ask for a bundle.
pub fn State.reader(self, member_id: Str) -> Reader { @readers.get(member_id) else Reader() }

// The library calls this as the member who was removed.
pub fn State.remove_member(edit self, edit tx: Tx, _member_id: Str) {
  State { posts: _, readers: _ } = self  // A new table won't compile until it's listed here.
  @readers.remove(tx.user_id)
}

pub fn State.count_posts_since(self, author_id: Str, since: Moment) -> Int {
  @posts.all_by(it => it.by_author).under(author_id).after((author_id, since)).count()
}

// Returns a post's parent, that post's parent, and so on up to the start of its thread.
pub fn State.ancestors(self, post: Post) -> List<(PostId, Frozen<Post>)> {
  var found = List<(PostId, Frozen<Post>)>(), next = post.parent
  while next is some(id) {
    ancestor = @posts.get(id) else panic("the rules keep every parent on the board")
    next = ancestor.parent
    found.push((id, ancestor))
  }

  found
}

pub State is saved_state.Stored {
  keeps_members = true

  // This runs after every change, whichever route made it. If a rule is broken, nothing is saved.
  fn rules(before: State, after: State, edit tx: Tx) {
    State { posts, readers } = after  // A new table won't compile until it's listed here.

    tx.guard_rule(
      "a post is never changed or removed",
      posts.all_old_rows(before.posts, _ => false),
    )

    no_gaps = posts.all_changes(before.posts, (id, _, _) => id <= posts.size())
    tx.guard_rule("posts are numbered without gaps", no_gaps)

    parent_is_earlier = posts.all_changes(before.posts, (id, _, post) => {
      if post?.parent is some(parent) { parent < id } else { true }
    })

    tx.guard_rule("a reply comes after its parent", parent_is_earlier)

    true_author = posts.all_new_values(before.posts, post => post.author_id, id => id == tx.user_id)
    tx.guard_rule("a post's author is the member who sent it", true_author)

    only_own_row = readers.all_changes(before.readers, (id, _, _) => id == tx.user_id)
    tx.guard_rule("only a member changes what they've received", only_own_row)
  }
}
