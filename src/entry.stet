// How a post is written for a reader. An entry has the post's id and only the parts that they lack.
import ./candidate { Candidate, Sizes }
import ./holding { Depth, Holding }
import ./post { Listing, Post, PostId }
import ./wire { entry_json, headline_json, marks_json }

pub type Entry {
  pub readonly id: PostId,
  pub readonly listing: read Listing,
  pub readonly held: Holding,  // how much of the post the reader already has
  id_field: Text,
  headline_fields: Text,  // These are left empty if the reader has the headline.
  mark_fields: Text,      // Every entry for a withdrawn post ends with these.
}
  claim @id_field == `"id":`.bytes + signed_decimal(@id)
  claim if not @held.has(:headline) { @headline_fields == headline_json(@listing.post) }
  claim @mark_fields == marks_json(@listing)

const summary_label = `,"summary":`
const body_label = `,"body":`

pub fn Entry.new(id: PostId, listing: Listing, held: Holding) -> Entry {
  headline_fields = if held.has(:headline) { "" } else { headline_fields_of(listing.post) }
  mark_fields = mark_fields_of(listing)
  Entry { id, listing, held, id_field: "\"id\":{id}", headline_fields, mark_fields }
}

// A headline travels with the facts that are needed to make sense of it.
fn headline_fields_of(post: Post) -> Text {
  claim result == headline_json(post)

  var fields = ""
  if post.parent is some(parent) { fields.add(",\"parent\":{parent}") }
  fields.add(",\"priority\":\"{post.priority.name}\",\"from\":{post.author_name.json}")
  fields.add(",\"at\":{post.posted_at.seconds()}")
  if post.expires_at is some(end) { fields.add(",\"expires\":{end.seconds()}") }
  fields.add(",\"headline\":{post.headline.json}")
  fields
}

fn mark_fields_of(listing: Listing) -> Text {
  claim result == marks_json(listing)

  match listing.status {
    :current | :expired => ""
    :withdrawn => `,"withdrawn":true`
    :replaced(id) => ",\"withdrawn\":true,\"replaced_by\":{id}"
  }
}

// Returns the JSON object that takes the reader from what they have to `holding`.
pub fn Entry.to_json(self, holding: Holding) -> Text {
  require not @held.includes(holding)
  claim result == entry_json(@id, @listing, @held, holding)
  claim ",".size + result.size == @sizes().between(@held, holding)

  var text = "\{{@id_field}"
  if @brings(:headline, holding) { text.add(@headline_fields) }
  if @brings(:summary, holding) { text.add(summary_label + @listing.post.summary.json) }
  if @brings(:body, holding) { text.add(body_label + @listing.post.body.json) }
  text + @mark_fields + "}"
}

fn Entry.brings(self, part: Depth, holding: Holding) -> Bool {
  holding.has(part) and not @held.has(part)
}

// Measures what `to_json` would write, along with the comma that comes before it in a list.
pub fn Entry.sizes(self) -> Sizes {
  Sizes {
    frame: `,{}`.size + @id_field.size + @mark_fields.size,
    headline: @headline_fields.size,
    summary: summary_label.size + @listing.post.summary.json.size,
    body: body_label.size + @listing.post.body.json.size,
  }
}

// The candidate says truly how a post stands for this reader, and what the rest of it would cost.
pub spec fn stands_for(
  candidate: Candidate,
  id: Int,
  listing: Listing,
  held: Holding,
  goal: Holding,
) -> Bool {
  post = listing.post
  has_parent = match (candidate.parent, post.parent) {
    (some(position), some(parent)) => position + 1 == parent
    (none, none) => true
    else => false
  }

  has_parent
    and candidate.priority == wire.priority_of(listing)
    and candidate.owed_notice
      == (if wire.is_owed_notice(listing, held) { post.priority } else { none })
    and candidate.held == held
    and candidate.goal == goal
    and every from: Holding {
      every to: Holding {
        if from.includes(held) and not from.includes(to) {
          candidate.sizes.between(from, to) == ",".size + entry_json(id, listing, from, to).size
        }
      }
    }
}

// `is_needed` says that the reader lacks the headline, and that a current post can't do without it.
pub fn Entry.to_candidate(self, is_needed: Bool) -> Candidate {
  require if @listing.post.parent is some(parent) { Size.of(parent - 1) is not none } else { true }
  claim stands_for(result, @id, @listing, @held, wire.goal_of(@listing, @held, is_needed))
  claim never panics  // Whatever its texts, a post is within a Candidate's bounds.

  Candidate {
    parent: @listing.post.parent.map(id => id - 1),
    priority: if @listing.status is :current { @listing.post.priority } else { :routine },
    owed_notice: if @is_owed_notice() { @listing.post.priority } else { none },
    held: @held,
    goal: @goal(is_needed),
    sizes: @sizes(),
  }
}

fn Entry.is_owed_notice(self) -> Bool {
  @listing.status.is_withdrawn()
    and (@held.has(:headline) or @listing.was_sent_to_reader)
    and not @held.has_marks
}

fn Entry.goal(self, is_needed: Bool) -> Holding {
  if @listing.status is :current and not @held.has_marks { return Holding(:body) }
  @held.plus(Holding {
    depth: if is_needed { :headline } else { :nothing },
    has_marks: @is_owed_notice() or (is_needed and @listing.status.is_withdrawn()),
  })
}
