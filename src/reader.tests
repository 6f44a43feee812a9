test "only a confirmed bundle counts as received" {
  var reader = Reader()
  reader.offer("lost", [Delivery { post: 1, receipt: :body }])
  reader.offer("arrived", [Delivery { post: 2, receipt: :summary }])
  expect reader.receipt_of(2) == :nothing

  reader.confirm("arrived")
  expect [1, 2, 3].map(post => reader.receipt_of(post)) == [:nothing, :summary, :nothing]
  expect reader.confirm("made up") fails UnknownBundle {}
}

test "a late confirmation adds what's new and takes nothing back" {
  var reader = Reader()
  reader.offer("early", [
    Delivery { post: 1, receipt: :headline },
    Delivery { post: 3, receipt: :headline },
  ])
  reader.offer("late", [Delivery { post: 3, receipt: :body }])
  for id in ["late", "early", "late"] { reader.confirm(id) }
  expect reader.receipt_of(1) == :headline and reader.receipt_of(3) == :body
}

test "a notice and a headline add up, whichever is confirmed first" {
  var reader = Reader()
  reader.offer("text", [Delivery { post: 1, receipt: each(Receipt.headline, :summary, :body) }])
  reader.offer("notice", [Delivery { post: 1, receipt: :notice }])
  for id in each(["text", "notice"], ["notice", "text"]) { reader.confirm(id) }
  expect reader.receipt_of(1) == :marked_headline
}

test "an id that stands for one bundle isn't given to another" {
  (short, long) =
    ([Delivery { post: 1, receipt: :headline }], [Delivery { post: 1, receipt: :body }])
  var reader = Reader()
  reader.offer("same", short)
  reader.offer("same", short)
  expect reader.offer("same", long) fails IdInUse {}

  // The confirmation may be repeated, and a request that raced with it may offer that bundle again.
  reader.confirm("same")
  expect reader.offer("same", long) fails IdInUse {}
  reader.offer("same", short)
  reader.confirm("same")
  expect reader.receipt_of(1) == :headline
}

test "the 20 bundles that were offered last can be confirmed" {
  var reader = Reader()
  for number in 1..=20 { reader.offer("{number}", []) }
  for _ in 0..50 { reader.offer("1", []) }
  reader.offer("21", [])
  expect reader.confirm("2") fails UnknownBundle {}
  for id in ["1", "3", "21"] { reader.confirm(id) }
}

test "the 20 bundles that were confirmed last can be confirmed again" {
  var reader = Reader()
  for number in 1..=21 {
    reader.offer("{number}", [])
    reader.confirm("{number}")
  }

  reader.confirm("2")
  expect reader.confirm("1") fails UnknownBundle {}
}
