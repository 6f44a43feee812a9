import json
import ./post { Quoted }
import ./samples { current, sample_post, withdrawn }

test "an entry has only the parts that the reader lacks" {
  reply = current(Post { ..sample_post(), parent: 3 })
  expect Entry(7, reply, :nothing).to_json(:headline)
    == `{"id":7,"parent":3,"priority":"routine","from":"Ann","at":1800000000,"headline":"Hello"}`
  expect Entry(7, reply, :headline).to_json(:summary) == `{"id":7,"summary":"In short."}`
  expect Entry(7, reply, :headline).to_json(:body)
    == `{"id":7,"summary":"In short.","body":"At length."}`
  expect Entry(7, reply, :summary).to_json(:body) == `{"id":7,"body":"At length."}`
}

test "a notice has just the id and the marks, and a withdrawn headline has them too" {
  held = each(Depth.headline, :summary, :body)
  expect Entry(7, withdrawn(sample_post()), held).to_json(:marks) == `{"id":7,"withdrawn":true}`
  expect Entry(7, withdrawn(sample_post()), :nothing).to_json(:notice)
    == `{"id":7,"withdrawn":true}`
  expect Entry(7, withdrawn(sample_post(), 9), each(Depth.nothing, :notice)).to_json(:marks)
    == `{"id":7,"priority":"routine","from":"Ann","at":1800000000,"headline":"Hello",`
      + `"withdrawn":true,"replaced_by":9}`
}

test "Nepali is sent as UTF-8, which is half the size of its escapes" {
  post = current(Post { ..sample_post(), body: Quoted("पहिरो") })
  expect Entry(1, post, :summary).to_json(:body) == `{"id":1,"body":"पहिरो"}`
}

test "any text reads back as it was written" (text: Text) {
  quoted = Quoted(text)
  post = Post {
    ..sample_post(),
    author_name: quoted,
    headline: quoted,
    summary: quoted,
    body: quoted,
  }

  sent = json.parse(Entry(1, current(post), :nothing).to_json(:body))
  for field in ["from", "headline", "summary", "body"] { expect sent.at(field).text() == text }
}
