// Acts on the real server, and keeps the model in step with it.
import server/scenarios { Reply, TestClient }
import ../scenes { add_member, admin, draft, log_in_as }
import ./checks { check_bundle }
import ./phone { Entry, Phone, posts_in }

// Sita is the admin. The phone is the reader's.
pub type Member = sita | ann | raj | reader

pub type Session {
  clients: List<TestClient>,  // one for each Member
  pub readonly board: List<Entry>,
  pub readonly phone: Phone,
}

// Adds everyone but Sita to the team, in this role.
pub fn Session.new(role: Str) -> Session {
  for member in Member.all {
    if member is not :sita {
      expect add_member(admin(), member.name, role).status() == 201
    }
  }

  Session { clients: Member.all.map(member => log_in_as(member.name)), board: [], phone: Phone() }
}

fn Session.client(self, member: Member) -> TestClient { @clients[Int(member)] }

pub data Texts { headline: Text, summary: Text = "s", body: Text = "b" }

pub fn Session.post(
  edit self,
  author: Member,
  priority: Str,
  texts: Texts,
  parent: Int? = none,
  replaces: Int? = none,
  expires: Int? = none,
) {
  Texts { headline, summary, body } = texts
  new = draft(headline, priority, summary, body, parent, replaces, expires)
  id = @client(author).post("/posts", new).int_at("id")

  at = Clock.now().seconds()
  post = Entry { id, parent, priority, from: author.name, at, expires, headline, summary, body }
  if replaces is some(old_id) { @mark_withdrawn(author, old_id, replaced_by: id) }
  if author is :reader { @phone.keep([post]) }
  @board.push(post)
}

pub fn Session.withdraw(edit self, member: Member, id: Int) {
  expect scenes.withdraw(@client(member), id).status() == 204
  @mark_withdrawn(member, id, replaced_by: none)
}

// The first withdrawal stands, and only the member who made it needs no notice.
fn Session.mark_withdrawn(edit self, member: Member, id: Int, replaced_by: Int?) {
  edit post = @board[id - 1]
  if post.withdrawn is not none { return }
  post = Entry { ..post, withdrawn: true, replaced_by }
  if member is :reader { @phone.keep([post.notice()]) }
}

// Asks for the reader's bundle, which may confirm an earlier one, and holds it to the rules.
pub fn Session.ask_and_check(
  edit self,
  bytes: Int,
  confirm: Reply? = none,
  want: List<Int>? = none,
) -> Reply {
  bundle = scenes.ask(@client(:reader), bytes, confirm.map(earlier => earlier.text_at("id")), want)
  if confirm is some(earlier) { @phone.keep(posts_in(earlier)) }
  check_bundle(@board, @phone, bundle, bytes, want else [])
  @phone.note_sent(posts_in(bundle))
  bundle
}

pub fn Session.confirm(edit self, bundle: Reply) {
  scenes.confirm(@client(:reader), bundle)
  @phone.keep(posts_in(bundle))
}

// The headlines above a post come unless they've been confirmed, and nothing counts as read.
pub fn Session.fetch_and_check(edit self, id: Int) {
  post = @board[id - 1]
  above = @phone.needs(@board, if post.parent is some(parent) { [parent] } else { [] })
  thread = posts_in(@client(:reader).get("/posts/{id}"))
  expect thread == above.reversed() + [post]
  @phone.note_sent(thread)
}
