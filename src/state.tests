// These tests break each rule in `State.rules` on purpose. The routes never do, so nothing else
// would notice if a rule were weakened or removed.
import system { FakeDisk }
import server/members
import ./bundle { Delivery }
import ./post { Quoted }
import ./receipt { Receipt }
import ./samples { sample_post }

with Fs, Disk, FileInfo, FileControl = FakeDisk.new()

// Who makes a change, and the data that it starts from.
data Trial { user_id: Text, rank: Int, team: members.Members? = none, before: State }

// The board starts with one post, by Ann. Nobody has an account, as if they had all been removed.
fn trial_by(user_id: Str, rank: Int = 0) -> Trial {
  var before = State {}
  before.posts.put(1, post_by("ann"))
  Trial { user_id, rank, before }
}

// The same for a worker who has an account.
fn trial_by_member() -> Trial {
  with saved_state.Store = database.open_in("data") {
    var sign_up = saved_state.fake_tx("", Moment.epoch())
    id = members.add_account(edit sign_up, "bo", members.no_password(), database).id
    Trial { ..trial_by(id), team: sign_up.members }
  }
}

// Returns whether the rules let this change be saved.
fn Trial.allows(self, change: fn(edit State, edit Tx)) -> Bool {
  var after = copy @before, tx = saved_state.fake_tx(@user_id, Moment.epoch(), @rank)
  if @team is some(team) { tx.members = copy team }
  change(edit after, edit tx)
  saved_state.run_rules(@before, after, edit tx)
  tx.broken_rule is none
}

fn post_by(author: Str, headline: Str = "Hello") -> Frozen<Post> {
  Frozen.of(Post { ..sample_post(), author_id: author, headline: Quoted(headline) })
}

test "a post is never changed or removed" {
  expect not trial_by("ann").allows((state, _) => state.posts.remove(1))
  expect not trial_by("ann").allows((state, _) => state.posts.put(1, post_by("ann", "Changed")))
}

test "posts are numbered without gaps" {
  expect trial_by("ann").allows((state, _) => state.posts.put(2, post_by("ann")))
  expect not trial_by("ann").allows((state, _) => state.posts.put(3, post_by("ann")))
}

test "a post's author is the member who sent it" {
  expect not trial_by("bo").allows((state, _) => state.posts.put(2, post_by("ann")))
}

test "a reply comes after its parent" {
  parent = each(1, 2, 3)
  reply = Frozen.of(Post { ..sample_post(), parent })
  expect trial_by("ann").allows((state, _) => state.posts.put(2, reply)) == (parent == 1)
}

fn withdrawal_by(member_id: Str) -> Withdrawal { Withdrawal { member_id, replaced_by: none } }

test "only its author or staff withdraw a post, and in their own name" {
  by = withdrawal_by("bo")
  expect trial_by("ann").allows((state, _) => state.withdrawals.put(1, withdrawal_by("ann")))
  expect trial_by("bo", Role.coordinator.rank).allows((state, _) => state.withdrawals.put(1, by))
  expect not trial_by("bo").allows((state, _) => state.withdrawals.put(1, by))
  expect not trial_by("bo", Role.admin.rank).allows((state, _) => state.withdrawals.put(2, by))
  expect not trial_by("ann").allows((state, _) => state.withdrawals.put(1, by))
}

test "a replacement is added in the same change" {
  replaced_by = each(1, 2, 3)
  is_kept = trial_by("ann").allows((state, _) => {
    state.posts.put(2, post_by("ann"))
    state.withdrawals.put(1, Withdrawal { member_id: "ann", replaced_by })
  })

  expect is_kept == (replaced_by == 2)
}

test "a withdrawal is never changed or removed" {
  var trial = trial_by("ann")
  trial.before.withdrawals.put(1, withdrawal_by("bo"))
  expect not trial.allows((state, _) => state.withdrawals.remove(1))
  expect not trial.allows((state, _) => state.withdrawals.put(1, withdrawal_by("ann")))
}

test "only a member changes what they've received" {
  expect trial_by("ann").allows((state, _) => state.readers.put("ann", Reader()))
  expect not trial_by("bo").allows((state, _) => state.readers.put("ann", Reader()))
}

fn reader_with(receipt: Receipt) -> Reader {
  var reader = Reader()
  reader.offer("id", [Delivery { post: 2, receipt }]) catch _ { panic("a new reader has no ids") }
  reader.confirm("id") catch _ { panic("it was just offered") }
  reader
}

test "a member never loses what they've received" {
  var trial = trial_by_member()
  id = trial.user_id
  trial.before.readers.put(id, reader_with(:summary))
  expect trial.allows((state, _) => state.readers.put(id, reader_with(:body)))
  for less in [reader_with(:headline), Reader()] {
    expect not trial.allows((state, _) => state.readers.put(id, less))
  }

  expect not trial.allows((state, _) => state.readers.remove(id))
  trial.team = none
  expect trial.allows((state, _) => state.readers.remove(id))
}

test "only a member changes what they were sent" {
  expect trial_by("ann").allows((state, _) => state.record_sent("ann", [1]))
  expect not trial_by("bo").allows((state, _) => state.record_sent("ann", [1]))
}

test "a member never loses what they were sent" {
  var trial = trial_by_member()
  id = trial.user_id
  trial.before.record_sent(id, [1])
  expect trial.allows((state, _) => state.record_sent(id, [2]))
  expect not trial.allows((state, _) => state.sent.put(id, BitSet.of([2])))

  expect not trial.allows((state, _) => state.sent.remove(id))
  trial.team = none
  expect trial.allows((state, _) => state.sent.remove(id))
}

test "only an admin adds staff, and none who outrank them" {
  (own_rank, highest_allowed) = each((0, 0), (1, 0), (2, 2), (3, 3))
  given_rank = each(0..=4)
  with saved_state.Store = database.open_in("data") {
    is_allowed = trial_by("ann", own_rank).allows((_, tx) => {
      id = members.add_account(edit tx, "bo", members.no_password(), database).id
      members.set_role(edit tx, id, given_rank, members.allowed_by_app(), database)
    })

    expect is_allowed == (given_rank <= highest_allowed)
  }
}
