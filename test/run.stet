// Checks the built server, with real sockets and files, on the largest posts and thread.
import exec
import json { Json }
import unix
import web
import ./harness { Draft, Entry, BundleRequest, add_member, ask, log_in, start }

data Posted is Json { id: Int }
data Thread is Json { posts: List<Entry> }

const post_count = 1_000

// The last post of the longest thread, and how many of the longest posts a member can make in a
// day.
const deepest_post = 501
const posts_per_author = 23

// Makes the longest posts, in the deepest thread.
fn post_largest_thread(admin: web.Client) {
  var author = add_member(admin, "a1", "worker")

  // The first is the largest request too, since each character is sent as its longest escape.
  escape = `\ud83c\udf27`
  first: Text = `{"priority":"routine","headline":"`
    + escape.repeat(200)
    + `","summary":"`
    + escape.repeat(1_000)
    + `","body":"`
    + escape.repeat(20_000)
    + `"}`
  _ = author.post_json<Posted>("/posts", first)

  for id in 2..=post_count {
    if id % posts_per_author == 1 { author = add_member(admin, "a{id}", "worker") }
    reply = Draft {
      parent: min(id, deepest_post) - 1,
      priority: if id < deepest_post { "routine" } else { "urgent" },
      headline: "🌧".repeat(200),
      summary: "🌧".repeat(1_000),
      body: "🌧".repeat(20_000),
    }

    _ = author.post_json<Posted>("/posts", json.encode(reply))
  }
}

// Wants as many posts as it may, from the bottom of the thread, and confirms nothing.
fn check_can_want(reader: web.Client) {
  want = List.filled_by(20, at => deepest_post + at)
  small = ask(reader, BundleRequest { bytes: 2_000, confirm: none, want })
  if small.posts.map(post => post.id) != [1, 2] { panic("a reply came without its thread") }

  // Every headline is urgent or above one that is, which leaves room for one whole post.
  large = ask(reader, BundleRequest { bytes: 1_000_000, confirm: none, want })
  whole_posts = large.posts.filter(post => post.body is not none).map(post => post.id)
  if large.posts.size != post_count or whole_posts != [deepest_post] {
    panic("the first wanted post didn't come right after the urgent headlines")
  }
}

fn main() {
  var server = start()
  ann = log_in("ann")
  _ = add_member(ann, "bo", "worker")
  post_largest_thread(ann)
  check_can_want(log_in("bo"))

  var bundle = ask(log_in("bo"), BundleRequest { bytes: 2_000, confirm: none })
  if bundle.posts.map(post => post.id) != [1, 2] { panic("the thread wasn't started at its top") }

  // The posts and that offer are really on the disk.
  _ = exec.stop(server, :kill, 0s)
  server = start()
  bo = log_in("bo")
  if bo.get_json<Thread>("/posts/{post_count}").posts.size != deepest_post {
    panic("the thread is incomplete")
  }

  var whole_posts = List<Int>()
  while not bundle.posts.is_empty() {
    bundle = ask(bo, BundleRequest { bytes: 1_000_000, confirm: bundle.id })
    for post in bundle.posts {
      if post.body == "🌧".repeat(20_000) { whole_posts.push(post.id) }
    }
  }

  if whole_posts.sorted() != List.filled_by(post_count, at => at + 1) {
    panic("a body didn't arrive exactly once")
  }

  // On Windows, :term is a kill.
  stopped = exec.stop(server, :term, 10s)
  if stopped is not :exited(0) and Process.system() is not :windows {
    panic("the server didn't stop cleanly")
  }
}
