// The rules that every change to the stored data has to keep, a table at a time.
part of state

pub State is saved_state.Stored {
  keeps_members = true

  // This runs after every change, whichever route made it. If a rule is broken, nothing is saved.
  fn rules(before: State, after: State, edit tx: Tx) {
    // A new table won't compile until it's listed here.
    State { posts: _, withdrawals: _, readers: _, sent: _ } = after

    guard_posts(before, after, edit tx)
    guard_withdrawals(before, after, edit tx)
    guard_readers(before, after, edit tx)
    guard_sent(before, after, edit tx)
    guard_members(edit tx)

    // Keep this here. Each route has to prove the guards' `proved require` lines, and those are
    // passed on to it only by a function that has one of its own.
    if not tx.skips_proof {
      proved require if before.is_numbered() { after.is_numbered() }
    }
  }
}

fn guard_posts(before: State, after: State, edit tx: Tx) {
  posts = after.posts

  posts_are_fixed = posts.all_old_rows(before.posts, _ => false)
  kept_posts_are_fixed = tx.keeps_rule("a post is never changed or removed", posts_are_fixed)
  proved require kept_posts_are_fixed

  no_gaps = posts.all_changes(before.posts, (id, _, _) => id <= posts.size())
  kept_no_gaps = tx.keeps_rule("posts are numbered without gaps", no_gaps)
  proved require kept_no_gaps

  // This one's proof needs the numbering, so it's stated apart from its guard.
  parent_is_earlier = posts.all_changes(before.posts, (id, _, post) => {
    if post?.parent is some(parent) { parent < id } else { true }
  })

  tx.guard_rule("a reply comes after its parent", parent_is_earlier)
  if not tx.skips_proof {
    proved require if before.is_numbered() { parent_is_earlier }
  }

  true_author = posts.all_new_values(before.posts, post => post.author_id, id => id == tx.user_id)
  kept_true_author = tx.keeps_rule("a post's author is the member who sent it", true_author)
  proved require kept_true_author
}

// The posts are numbered from 1 to their count.
pub spec fn State.is_numbered(self) -> Bool {
  every id: PostId {
    if @posts.row(id) is not none { id <= @posts.size() }
  }
}

// Nothing needs to call this. `State.rules` proves that each change keeps a numbered board
// numbered, and this proves that a board starts out so. `State.board`'s claim rests on the two.
pub proof fn new_state_is_numbered() { claim State {}.is_numbered() }

fn guard_withdrawals(before: State, after: State, edit tx: Tx) {
  withdrawals = after.withdrawals

  first_stands = withdrawals.all_old_rows(before.withdrawals, _ => false)
  kept_first_stands = tx.keeps_rule("a withdrawal is never changed or removed", first_stands)
  proved require kept_first_stands

  may_withdraw = withdrawals.all_changes(before.withdrawals, (id, _, withdrawal) => {
    post = before.posts.get(id) else return false
    withdrawal?.member_id == tx.user_id
      and (post.author_id == tx.user_id or tx.role >= Role.coordinator.rank)
  })

  kept_may_withdraw = tx.keeps_rule("only its author or staff withdraw a post", may_withdraw)
  proved require kept_may_withdraw

  replaced_by_new = withdrawals.all_changes(before.withdrawals, (_, _, withdrawal) => {
    id = withdrawal?.replaced_by else return true
    after.posts.has(id) and not before.posts.has(id)
  })

  kept_replaced_by_new = tx.keeps_rule("a replacement is added in the same change", replaced_by_new)
  proved require kept_replaced_by_new
}

fn guard_readers(before: State, after: State, edit tx: Tx) {
  readers = after.readers

  only_own_row = readers.all_changes(before.readers, (id, _, _) => id == tx.user_id)
  kept_only_own_row = tx.keeps_rule("only a member changes what they've received", only_own_row)
  proved require kept_only_own_row

  // A bundle is packed before its offer is saved, and counts on the reader still having all this.
  only_gains = readers.all_changes(before.readers, (id, old_row, new_row) => {
    was = old_row else return true
    if new_row is some(reader) { reader.has_all_of(was) } else { tx.members.get(id) is none }
  })

  kept_only_gains = tx.keeps_rule("a member never loses what they've received", only_gains)
  proved require kept_only_gains

  // Nothing counts as read unless this change confirmed a bundle that had it.
  if not tx.skips_proof {
    proved require every id: Text {
      if readers.row(id) is some(reader) {
        reader.gained_by_confirming(before.readers.row(id) else Reader())
      }
    }
  }
}

fn guard_sent(before: State, after: State, edit tx: Tx) {
  sent = after.sent

  only_own_row = sent.all_changes(before.sent, (id, _, _) => id == tx.user_id)
  kept_only_own_row = tx.keeps_rule("only a member changes what they were sent", only_own_row)
  proved require kept_only_own_row

  // Forgetting that a post was sent would lose its notice.
  only_gains = sent.all_changes(before.sent, (id, old_row, new_row) => {
    was = old_row else return true
    if new_row is some(ids) { ids.has_all(was) } else { tx.members.get(id) is none }
  })

  kept_only_gains = tx.keeps_rule("a member never loses what they were sent", only_gains)
  proved require kept_only_gains
}

fn guard_members(edit tx: Tx) {
  // Whoever adds a member knows their password, and so could go on using their role.
  may_give_roles = tx.members.new_roles().all(given => {
    given.role == Role.worker.rank or tx.role >= max(given.role, Role.admin.rank)
  })

  tx.guard_rule("only an admin adds staff, and none who outrank them", may_give_roles)
}
