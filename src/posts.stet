// The routes for posts.
import error
import json { Json }
import unicode
import server/http { Created, Reply, Request, Response, SignedIn }
import server/verbs { Verbs }
import ./post { Post, PostId, Priority, Quoted }
import ./state { database }

pub fn add_routes(edit router: http.Router<Text>) {
  // This has room for the longest post, even if each character is sent as a 12-byte escape.
  router.with(http.Options { max_body: 256 << 10 }, group => group.write("POST /posts", create))
}

// No person writes this many. It stops a runaway client from filling the server.
const max_daily_posts = 1_000

// The limits count characters, so that Nepali gets as much room as English.
fn is_text_within(text: Str, max_chars: Int) -> Bool {
  not unicode.trim(text).is_empty() and text.char_count() <= max_chars
}

type Headline = Text where is_text_within(it, 200), "must have 1 to 200 characters, not all blank"

type Summary = Text
  where is_text_within(it, 1_000), "must have 1 to 1,000 characters, not all blank"

type Body = Text where is_text_within(it, 20_000), "must have 1 to 20,000 characters, not all blank"

data NewPost is Json { priority: Priority, headline: Headline, summary: Summary, body: Body }
data Posted is Json { id: PostId }

fn create(caller: SignedIn<Text>, request: Request, new: NewPost) -> Response {
  database.write(request, caller, (state, tx) => {
    if state.count_posts_since(tx.user_id, tx.now - 24h) >= max_daily_posts {
      fail error.new(429, "You can make {max_daily_posts} posts in 24 hours.", code: "too_many")
    }

    author = tx.members.get(tx.user_id) else panic("the store refuses a removed member's writes")
    id = state.posts.size() + 1
    post = Post {
      author_id: tx.user_id,
      author_name: Quoted(author.name),
      posted_at: tx.now,
      priority: new.priority,
      headline: Quoted(new.headline),
      summary: Quoted(new.summary),
      body: Quoted(new.body),
    }

    state.posts.insert(id, Frozen.of(post))
    Created(Posted { id }).respond()
  })
}
