// These tests break each rule in `State.rules` on purpose. The routes never do, so nothing else
// would notice if a rule were weakened or removed.
import system { FakeDisk }
import server/members
import ./bundle { Delivery }
import ./post { Quoted }
import ./receipt { Receipt }
import ./samples { sample_post }

// Returns whether the rules let `user_id` make this edit to a board that has one post, by Ann.
fn is_allowed(user_id: Str, make_edit: fn(edit State), role: Role = :worker) -> Bool {
  var before = State {}
  before.posts.put(1, post_by("ann"))
  var after = copy before, tx = saved_state.fake_tx(user_id, Moment.epoch(), role.rank)
  make_edit(edit after)
  saved_state.run_rules(before, after, edit tx)
  tx.broken_rule is none
}

fn post_by(author: Str, headline: Str = "Hello") -> Frozen<Post> {
  Frozen.of(Post { ..sample_post(), author_id: author, headline: Quoted(headline) })
}

test "a post is never changed or removed" {
  expect not is_allowed("ann", state => state.posts.remove(1))
  expect not is_allowed("ann", state => state.posts.put(1, post_by("ann", "Changed")))
}

test "posts are numbered without gaps" {
  expect is_allowed("ann", state => state.posts.put(2, post_by("ann")))
  expect not is_allowed("ann", state => state.posts.put(3, post_by("ann")))
}

test "a post's author is the member who sent it" {
  expect not is_allowed("bo", state => state.posts.put(2, post_by("ann")))
}

test "a reply comes after its parent" {
  parent = each(1, 2, 3)
  reply = Frozen.of(Post { ..sample_post(), parent })
  expect is_allowed("ann", state => state.posts.put(2, reply)) == (parent == 1)
}

fn withdrawal_by(member_id: Str) -> Withdrawal { Withdrawal { member_id, replaced_by: none } }

test "only its author or staff withdraw a post, and in their own name" {
  by = withdrawal_by("bo")
  expect is_allowed("ann", state => state.withdrawals.put(1, withdrawal_by("ann")))
  expect is_allowed("bo", state => state.withdrawals.put(1, by), :coordinator)
  expect not is_allowed("bo", state => state.withdrawals.put(1, by))
  expect not is_allowed("bo", state => state.withdrawals.put(2, by), :admin)
  expect not is_allowed("ann", state => state.withdrawals.put(1, by))
}

test "a replacement is added in the same change" {
  replaced_by = each(1, 2, 3)
  is_kept = is_allowed("ann", state => {
    state.posts.put(2, post_by("ann"))
    state.withdrawals.put(1, Withdrawal { member_id: "ann", replaced_by })
  })

  expect is_kept == (replaced_by == 2)
}

test "a withdrawal is never changed or removed" {
  var before = State {}, tx = saved_state.fake_tx("ann", Moment.epoch())
  before.posts.put(1, post_by("ann"))
  before.withdrawals.put(1, withdrawal_by("bo"))

  var after = copy before
  if each(true, false) {
    after.withdrawals.remove(1)
  } else {
    after.withdrawals.put(1, withdrawal_by("ann"))
  }

  saved_state.run_rules(before, after, edit tx)
  expect tx.broken_rule is not none
}

test "only a member changes what they've received" {
  expect is_allowed("ann", state => state.readers.put("ann", Reader()))
  expect not is_allowed("bo", state => state.readers.put("ann", Reader()))
}

fn reader_with(receipt: Receipt) -> Reader {
  var reader = Reader()
  reader.offer("id", [Delivery { post: 2, receipt }]) catch _ { panic("a new reader has no ids") }
  reader.confirm("id") catch _ { panic("it was just offered") }
  reader
}

// Returns whether the rules let a reader who has post 2's summary be saved like this, or deleted.
fn can_become(reader: Reader?, id: Str, team: members.Members) -> Bool {
  var before = State {}, tx = saved_state.fake_tx(id, Moment.epoch())
  tx.members = copy team
  before.readers.put(id, reader_with(:summary))

  var after = copy before
  if reader is some(row) { after.readers.put(id, row) } else { after.readers.remove(id) }
  saved_state.run_rules(before, after, edit tx)
  tx.broken_rule is none
}

test "a member never loses what they've received"
    with Fs, Disk, FileInfo, FileControl = FakeDisk.new() {
  with saved_state.Store = database.open_in("data") {
    var sign_up = saved_state.fake_tx("", Moment.epoch())
    hash = members.hash_password("a long password", database)
    (ann, team) =
      (members.add_account(edit sign_up, "ann", hash, database).id, copy sign_up.members)

    expect can_become(reader_with(:body), ann, team)
    for less in [reader_with(:headline), Reader()] { expect not can_become(less, ann, team) }
    expect not can_become(none, ann, team)
    expect can_become(none, "removed", team)
  }
}

test "only a member adds to what they were sent, and it stays"
    with Fs, Disk, FileInfo, FileControl = FakeDisk.new() {
  expect is_allowed("ann", state => state.record_sent("ann", [1]))
  expect not is_allowed("bo", state => state.record_sent("ann", [1]))

  with saved_state.Store = database.open_in("data") {
    var sign_up = saved_state.fake_tx("", Moment.epoch())
    ann = members.add_account(edit sign_up, "ann", members.no_password(), database).id
    var before = State {}, tx = saved_state.fake_tx(ann, Moment.epoch())
    tx.members = copy sign_up.members
    before.record_sent(ann, [1])

    var after = copy before
    if each(true, false) { after.sent.remove(ann) } else { after.sent.put(ann, BitSet.of([2])) }
    saved_state.run_rules(before, after, edit tx)
    expect tx.broken_rule is not none
  }
}

test "only an admin adds staff, and none who outrank them"
    with Fs, Disk, FileInfo, FileControl = FakeDisk.new() {
  (own_rank, highest_allowed) = each((0, 0), (1, 0), (2, 2), (3, 3))
  given_rank = each(0..=4)
  with saved_state.Store = database.open_in("data") {
    var tx = saved_state.fake_tx("ann", Moment.epoch(), role: own_rank)
    id = members.add_account(edit tx, "bo", members.no_password(), database).id
    members.set_role(edit tx, id, given_rank, members.allowed_by_app(), database)
    saved_state.run_rules(State {}, State {}, edit tx)
    expect (tx.broken_rule is none) == (given_rank <= highest_allowed)
  }
}
