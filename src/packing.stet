// Chooses which posts go in a bundle, and at what depth. It works on sizes alone.
import ./post { Depth, Priority }

// The bytes that each part of a post takes in a bundle. `frame` is paid once if any part is sent.
pub data Sizes { frame: Size, headline: Size, summary: Size, body: Size }

// The bytes that take a reader from one depth to another.
pub fn Sizes.between(self, held: Depth, depth: Depth) -> Int {
  if held.includes(depth) { 0 } else { @frame + @up_to(depth) - @up_to(held) }
}

fn Sizes.up_to(self, depth: Depth) -> Int {
  match depth {
    :nothing => 0
    :headline => @headline
    :summary => @headline + @summary
    :body => @headline + @summary + @body
  }
}

// A post, as it stands for one reader. These are listed oldest first, and `parent` is a position in
// that list.
pub data Candidate { parent: Size?, priority: Priority, held: Depth, sizes: Sizes }

pub fn Candidate.cost(self, depth: Depth) -> Int { @sizes.between(@held, depth) }

pub fn parents_come_first(posts: [Candidate]) -> Bool {
  every at, post in posts {
    if post.parent is some(parent) { parent < at } else { true }
  }
}

// Returns how much of each post the reader will have once the bundle has arrived.
pub fn choose(posts: [Candidate], room: Size) -> List<Depth> {
  require parents_come_first(posts)

  var plan = Plan { depths: posts.map(post => post.held), room }
  turns = turns_of(posts)
  plan.add_headlines(posts, turns, :urgent_alone)
  plan.add_headlines(posts, turns, :urgent_under_routine)
  plan.start_urgent_threads(posts)
  plan.deepen_all(posts, :urgent, :headline, :summary)
  plan.deepen_all(posts, :urgent, :summary, :body)
  plan.add_headlines(posts, turns, :routine)
  plan.deepen_all(posts, :routine, :headline, :summary)
  plan.deepen_all(posts, :routine, :summary, :body)
  plan.depths
}

// When a headline is packed. Urgent ones that need no routine headline above them go first, so that
// no routine text can crowd them out.
type Turn = urgent_alone | urgent_under_routine | routine

fn turns_of(posts: [Candidate]) -> List<Turn> {
  var turns = List<Turn>()
  for post in posts {
    needs_routine = post.parent is some(parent)
      and posts[parent].held is :nothing
      and turns[parent] is not :urgent_alone
    turns.push(match post.priority {
      :urgent => if needs_routine { :urgent_under_routine } else { :urgent_alone }
      :routine => :routine
    })
  }

  turns
}

// A bundle that's being filled, and the bytes that it has left. Each pass goes from the newest post
// to the oldest, and skips what doesn't fit.
type Plan { depths: List<Depth>, room: Int }

// Adds each headline of this turn that fits along with the headlines that it needs.
fn Plan.add_headlines(edit self, posts: [Candidate], turns: [Turn], turn: Turn) {
  for at in reverse 0..posts.size {
    if turns[at] == turn and @headline_cost(posts, at) <= @room {
      @add_headlines_down_to(posts, at)
    }
  }
}

// The cost of a post's headline and the missing ones above it.
fn Plan.headline_cost(self, posts: [Candidate], at: Size) -> Int {
  if @depths[at] is not :nothing { return 0 }
  above = if posts[at].parent is some(parent) { @headline_cost(posts, parent) } else { 0 }
  above + posts[at].cost(:headline)
}

// An urgent reply may be under more headlines than any one bundle can hold. Sending the first of
// them now lets a later bundle reach it.
fn Plan.start_urgent_threads(edit self, posts: [Candidate]) {
  for at in reverse 0..posts.size {
    if posts[at].priority is :urgent { @add_headlines_down_to(posts, at) }
  }
}

// Adds the missing headlines from the top of a thread down to this post, until one doesn't fit.
fn Plan.add_headlines_down_to(edit self, posts: [Candidate], at: Size) {
  if @depths[at] is not :nothing { return }
  if posts[at].parent is some(parent) {
    @add_headlines_down_to(posts, parent)
    if @depths[parent] is :nothing { return }
  }

  @deepen_if_fits(posts, at, :headline)
}

fn Plan.deepen_all(edit self, posts: [Candidate], priority: Priority, current: Depth, next: Depth) {
  for at in reverse 0..posts.size {
    if posts[at].priority == priority and @depths[at] == current {
      @deepen_if_fits(posts, at, next)
    }
  }
}

fn Plan.deepen_if_fits(edit self, posts: [Candidate], at: Size, depth: Depth) {
  extra = posts[at].cost(depth) - posts[at].cost(@depths[at])
  if extra <= @room {
    @depths[at] = depth
    @room -= extra
  }
}
