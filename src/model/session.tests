// Acts on the real server, and keeps the model in step with it.
import server/scenarios { TestClient }
import ../scenes { draft }
import ./phone { Entry, Phone }

pub fn make_post(
  author: TestClient,
  from: Str,
  priority: Str,
  texts: [Str],
  parent: Int?,
  replaces: Int? = none,
  expires: Int? = none,
) -> Entry {
  (headline, summary, body) = (texts[0], texts[1], texts[2])
  id = author.post("/posts", draft(headline, priority, summary, body, parent, replaces, expires))
    .int_at("id")
  Entry { id, parent, priority, from, at: Clock.now().seconds(), expires, headline, summary, body }
}

// The first withdrawal stands, and only the member who made it needs no notice.
pub fn mark_withdrawn(edit post: Entry, edit phone: Phone, is_by_reader: Bool, replaced_by: Int?) {
  if post.withdrawn is not none { return }
  post = Entry { ..post, withdrawn: true, replaced_by }
  if is_by_reader { phone.keep([post.notice()]) }
}
