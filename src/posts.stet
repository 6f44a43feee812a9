// The routes for making and withdrawing posts.
import error
import json { Json }
import unicode
import server/http { Created, Reply, Request, Response, SignedIn }
import server/rules
import server/saved_state { Tx }
import server/verbs { Verbs }
import ./accounts { Role }
import ./capacity
import ./post { Post, PostId, Priority, Quoted, Withdrawal }
import ./state { database, State }

pub fn add_routes(edit router: http.Router<Text>) {
  router.write("POST /posts/:id/withdraw", withdraw)

  // This has room for the longest post, even if each character is sent as a 12-byte escape.
  router.with(http.Options { max_body: 256 << 10 }, group => group.write("POST /posts", create))
}

// No person writes this much. These stop a runaway client from filling the server.
const max_daily_posts = 1_000
const max_daily_megabytes = 2

// Packing a reply walks up its thread, so this bounds the work for each post.
const max_ancestors = 500

const max_days_to_expiry = 366

// The limits count characters, so that Nepali gets as much room as English.
fn is_text_within(text: Str, max_chars: Int) -> Bool {
  not unicode.trim(text).is_empty() and text.char_count() <= max_chars
}

type Headline = Text where is_text_within(it, 200), "must have 1 to 200 characters, not all blank"

type Summary = Text
  where is_text_within(it, 1_000), "must have 1 to 1,000 characters, not all blank"

type Body = Text where is_text_within(it, 20_000), "must have 1 to 20,000 characters, not all blank"

data NewPost is Json {
  parent: PostId?,
  replaces: PostId?,
  priority: Priority,
  headline: Headline,
  summary: Summary,
  body: Body,
  expires: Int?,  // in Unix seconds
}

data Posted is Json { id: PostId }

fn create(caller: SignedIn<Text>, request: Request, new: NewPost) -> Response {
  is_full = capacity.is_board_full()

  // All of the checks are inside the change, so that a retry of an accepted post still gets its id.
  database.write(request, caller, (state, tx) => {
    post = checked_post(state, tx, new, is_full)
    Created(Posted { id: state.add_post(post, new.replaces) }).respond()
  })
}

// Returns the post to save. The checks come in the order that their errors are reported.
fn checked_post(state: State, tx: Tx, new: NewPost, is_full: Bool) -> Post {
  if is_full { fail full_board_error() }
  (headline, summary, body) = (Quoted(new.headline), Quoted(new.summary), Quoted(new.body))
  check_daily_limits(state, tx, text_size(headline, summary, body))
  if new.parent is some(parent_id) { check_can_reply(state, parent_id) }
  expires_at = new.expires.map(seconds => checked_expiry(seconds, tx.now))
  if new.replaces is some(old_id) { check_can_replace(state, tx, old_id) }

  author = tx.members.get(tx.user_id) else panic("the store refuses a removed member's writes")
  Post {
    author_id: tx.user_id,
    author_name: Quoted(author.name),
    posted_at: tx.now,
    parent: new.parent,
    priority: new.priority,
    headline,
    summary,
    body,
    expires_at,
  }
}

// A 5xx's reason is only logged, so it's given again as the message for the client.
fn full_board_error() -> error.Error {
  error.with_client_message(error.new(507, board_is_full, code: "memory"), board_is_full)
}

const board_is_full = "The board is full. Raise STET_MEMORY."

// The bytes that a post's texts take in a bundle, without their enclosing quotes.
fn text_size(headline: Quoted, summary: Quoted, body: Quoted) -> Int {
  headline.json.size + summary.json.size + body.json.size - 3 * `""`.size
}

// Posts count whether or not they've ended, and so do any that a fast clock dated in the future.
fn check_daily_limits(state: State, tx: Tx, new_bytes: Int) {
  recent = state.posts_since(tx.user_id, tx.now - 24h)
  if recent.size >= max_daily_posts {
    fail error.new(429, "You can make {max_daily_posts} posts in 24 hours.", code: "too_many")
  }

  used = recent.sum(post => text_size(post.headline, post.summary, post.body))
  if used + new_bytes > max_daily_megabytes * 1_000_000 {
    fail error.new(
      429,
      "You can post {max_daily_megabytes},000,000 bytes in 24 hours.",
      code: "too_many",
    )
  }
}

fn check_can_reply(state: State, parent_id: PostId) {
  parent = state.posts.get(parent_id)
    else fail error.new(422, "There's no post {parent_id} to reply to.", code: "no_parent")
  if state.ancestors(parent).size >= max_ancestors {
    fail error.new(422, "Replies can nest {max_ancestors} deep.", code: "too_deep")
  }
}

fn checked_expiry(seconds: Int, now: Moment) -> Moment {
  if Moment.checked_from_seconds(seconds) is some(end)
      and now < end <= now + 24h * max_days_to_expiry {
    return end
  }

  fail error.new(
    422,
    "A post can expire within the next {max_days_to_expiry} days.",
    code: "bad_expiry",
  )
}

fn check_can_replace(state: State, tx: Tx, old_id: PostId) {
  old_post = state.posts.get(old_id)
    else fail error.new(422, "There's no post {old_id} to replace.", code: "no_post")
  check_can_withdraw(tx, old_post)
}

fn withdraw(caller: SignedIn<Text>, request: Request, id: PostId) -> Response {
  // This is safe to repeat, and stored keys would take the memory that's left for reading.
  database.write(request, rules.caller(caller).ignore_idempotency_key(), (state, tx) => {
    tx.allow_when_full()
    check_can_withdraw(tx, error.found(state.posts.get(id)))
    state.withdraw(id, Withdrawal { member_id: tx.user_id, replaced_by: none })
    http.empty(204)
  })
}

fn check_can_withdraw(tx: Tx, post: Post) {
  if post.author_id != tx.user_id and tx.role < Role.coordinator.rank { fail error.forbidden() }
}
