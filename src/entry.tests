import json
import ./post { Quoted }
import ./samples { current, sample_post, withdrawn }

test "an entry has only the parts that the reader lacks" {
  reply = current(Post { ..sample_post(), parent: 3 })
  expect Entry(7, reply, Holding(:nothing)).to_json(Holding(:headline))
    == `{"id":7,"parent":3,"priority":"routine","from":"Ann","at":1800000000,"headline":"Hello"}`
  expect Entry(7, reply, Holding(:headline)).to_json(Holding(:summary))
    == `{"id":7,"summary":"In short."}`
  expect Entry(7, reply, Holding(:headline)).to_json(Holding(:body))
    == `{"id":7,"summary":"In short.","body":"At length."}`
  expect Entry(7, reply, Holding(:summary)).to_json(Holding(:body))
    == `{"id":7,"body":"At length."}`
}

test "a notice has just the id and the marks, and a withdrawn headline has them too" {
  (ended, replaced) = (withdrawn(sample_post()), withdrawn(sample_post(), 9))
  depth = each(Depth.all)
  expect Entry(7, ended, Holding(depth)).to_json(Holding(depth, has_marks: true))
    == `{"id":7,"withdrawn":true}`

  held = Holding(:nothing, has_marks: each(false, true))
  expect Entry(7, replaced, held).to_json(Holding(:headline, has_marks: true))
    == `{"id":7,"priority":"routine","from":"Ann","at":1800000000,"headline":"Hello",`
      + `"withdrawn":true,"replaced_by":9}`
}

test "Nepali is sent as UTF-8, which is half the size of its escapes" {
  post = current(Post { ..sample_post(), body: Quoted("पहिरो") })
  expect Entry(1, post, Holding(:summary)).to_json(Holding(:body)) == `{"id":1,"body":"पहिरो"}`
}

test "any text reads back as it was written" (text: Text) {
  quoted = Quoted(text)
  post = Post {
    ..sample_post(),
    author_name: quoted,
    headline: quoted,
    summary: quoted,
    body: quoted,
  }

  sent = json.parse(Entry(1, current(post), Holding(:nothing)).to_json(Holding(:body)))
  for field in ["from", "headline", "summary", "body"] { expect sent.at(field).text() == text }
}
