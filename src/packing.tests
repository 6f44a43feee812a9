import ./candidate { Sizes }

const nothing = Holding(:nothing)
const headline = Holding(:headline)
const summary = Holding(:summary)
const body = Holding(:body)
const marks_alone = Holding(:nothing, has_marks: true)
const marked_headline = Holding(:headline, has_marks: true)
const marked_body = Holding(:body, has_marks: true)

// A post whose headline costs 10 bytes unless the test says otherwise. Its summary costs 20 more,
// and its body another 100.
fn unread(priority: Priority, parent: Size? = none, headline_cost: Size = 10) -> Candidate {
  sizes = Sizes { frame: 2, headline: headline_cost - 2, summary: 20, body: 100 }
  Candidate { parent, priority, owed_notice: none, held: nothing, goal: body, sizes }
}

// A withdrawn post that the reader has, whose notice costs 30 bytes unless the test says otherwise.
fn notice(priority: Priority, frame: Size = 30) -> Candidate {
  sizes = Sizes { frame, headline: 0, summary: 20, body: 100 }
  Candidate {
    parent: none,
    priority: :routine,
    owed_notice: priority,
    held: body,
    goal: marked_body,
    sizes,
  }
}

// Chooses with this many bytes more than an empty bundle takes.
fn fill(posts: [Candidate], spare: Size, wanted: [Size] = []) -> List<Holding> {
  choose(posts, waiting_after(posts, posts.map(post => post.held)).width() + spare, wanted)
}

test "an urgent post is sent whole before a routine one starts" {
  posts = [unread(:urgent), unread(:routine)]
  expect fill(posts, 9) == [nothing, nothing]
  expect fill(posts, 10) == [headline, nothing]
  expect fill(posts, 30) == [summary, nothing]
  expect fill(posts, 130) == [body, nothing]

  // The bytes that are waiting fall from 260 to 0, which leaves two more for the posts.
  expect fill(posts, 257) == [body, summary]
  expect fill(posts, 258) == [body, body]
}

test "every headline comes before any summary, and the newest comes first" {
  priority = each(Priority.all)
  posts = [unread(priority), unread(priority), unread(priority)]
  expect fill(posts, 20) == [nothing, headline, headline]
  expect fill(posts, 50) == [headline, headline, summary]
  expect fill(posts, 190) == [summary, summary, body]
}

test "an urgent headline that can't fit doesn't hold up the rest" {
  posts = [unread(:routine), unread(:urgent), unread(:urgent, headline_cost: 50)]
  expect fill(posts, 20) == [headline, headline, nothing]
}

test "a reply pays for the headlines above it that the reader lacks" {
  var posts = [unread(:routine), unread(:routine, 0), unread(:urgent, 1), unread(:routine)]
  expect fill(posts, 30) == [headline, headline, headline, nothing]
  posts[1].held = body
  expect fill(posts, 10) == [nothing, body, headline, nothing]
}

test "two replies pay for their parent once" {
  posts = [unread(:routine), unread(:urgent, 0), unread(:urgent, 0)]
  expect fill(posts, 30) == [headline, headline, headline]
}

test "a routine parent doesn't crowd out an urgent headline that stands alone" {
  posts = [unread(:urgent, headline_cost: 15), unread(:routine), unread(:urgent, 1)]
  expect fill(posts, 20) == [headline, nothing, nothing]
}

test "an urgent reply that fits comes before the start of a thread that doesn't" {
  posts = [
    unread(:routine),
    unread(:urgent, 0),
    unread(:routine),
    unread(:routine, 2),
    unread(:urgent, 3),
  ]
  expect fill(posts, 20) == [headline, headline, nothing, nothing, nothing]
}

test "a thread that's too long for one bundle is started ahead of newer routine posts" {
  posts = [unread(:routine), unread(:routine, 0), unread(:urgent, 1), unread(:routine)]
  expect fill(posts, 20) == [headline, headline, nothing, nothing]
}

test "a reader pays for the frame again, but not for what they have" {
  posts = [Candidate { ..unread(:routine), held: headline }]
  expect fill(posts, 21) == [headline]
  expect fill(posts, 22) == [summary]
}

test "nothing is sent beyond a post's goal" {
  goals = [nothing, headline, body]
  priority = each(Priority.all)
  expect fill(goals.map(goal => Candidate { ..unread(priority), goal }), 1_000) == goals
}

test "an urgent notice comes first, and a routine one between urgent bodies and routine headlines" {
  posts = [notice(:urgent), notice(:routine), unread(:urgent), unread(:routine)]
  expect fill(posts, 30) == [marked_body, body, nothing, nothing]
  expect fill(posts, 160) == [marked_body, body, body, nothing]

  // The last notice takes the 12 bytes of `,"notices":1` off what's waiting.
  expect fill(posts, 177) == [marked_body, body, body, headline]
  expect fill(posts, 178) == [marked_body, marked_body, body, nothing]
}

test "the newest notice comes first, and one that can't fit doesn't hold up the rest" {
  priority = each(Priority.all)
  posts = [notice(priority), notice(priority), notice(priority, 60)]
  expect fill(posts, 30) == [body, marked_body, body]
}

test "a notice comes without a headline that doesn't fit, and shares its entry with one that does" {
  sizes = Sizes { frame: 30, headline: 50, summary: 20, body: 100 }
  seen = Candidate { ..notice(each(Priority.all)), held: nothing, goal: marked_headline, sizes }
  posts = [seen, unread(:routine, 0)]

  // The notice takes the 12 bytes of `,"notices":1` off what's waiting.
  expect fill(posts, 17) == [nothing, nothing]
  expect fill(posts, 67) == [marks_alone, nothing]
  expect fill(posts, 68) == [marked_headline, nothing]
  expect fill(posts, 78) == [marked_headline, headline]
  expect fill([Candidate { ..seen, goal: marks_alone }], 1_000) == [marks_alone]
}

test "a wanted post comes after urgent notices and headlines, and before urgent summaries" {
  posts = [unread(:routine), notice(:urgent), notice(:routine), unread(:urgent)]
  expect fill(posts, 30, [0]) == [nothing, marked_body, body, nothing]
  expect fill(posts, 40, [0]) == [nothing, marked_body, body, headline]
  expect fill(posts, 70, [0]) == [summary, marked_body, body, headline]
  expect fill(posts, 170, [0]) == [body, marked_body, body, headline]
  expect fill(posts, 190, [0]) == [body, marked_body, body, summary]
}

test "wanting a post doesn't change which urgent headlines come" {
  posts = [unread(each(Priority.all)), unread(:routine), unread(:urgent, 1), unread(:urgent)]
  expect fill(posts, 10, [0]) == [nothing, nothing, nothing, headline]
  expect fill([unread(:routine)] + posts[1..], 30, [0]) == [nothing, headline, headline, headline]
}

test "a wanted post comes after the start of an urgent thread that can't fit" {
  posts = [unread(:routine), unread(:routine, 0), unread(:urgent, 1), unread(:routine)]
  expect fill(posts, 20, [3]) == [headline, headline, nothing, nothing]
}

test "each wanted post gets all that fits before the next, and a repeat changes nothing" {
  posts = [unread(:routine), unread(:routine), unread(:routine)]
  expect fill(posts, 140, [0, 1]) == [body, headline, nothing]
  expect fill(posts, 140, [1, 0, 1]) == [headline, body, nothing]
  expect fill(posts, 70, [1, 0]) == [summary, summary, headline]
}

test "a wanted reply brings the headlines above it, or takes no room" {
  posts = [unread(:routine), unread(:routine, 0), unread(:routine, 1), unread(:routine)]
  expect fill(posts, 50, [2]) == [headline, headline, summary, nothing]
  expect fill(posts, 10, [2, 3]) == [nothing, nothing, nothing, headline]
}

test "a wanted body doesn't come without its summary" {
  long_summary = Sizes { frame: 2, headline: 8, summary: 100, body: 10 }
  expect fill([Candidate { ..unread(:routine), sizes: long_summary }], 50, [0]) == [headline]
}

expect fill([], 100) == []
