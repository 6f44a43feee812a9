// Chooses which posts go in a bundle, and at what depth. It works on sizes alone.
part proofs/packing

import ./post { Depth, Priority }

// The bytes that each part of a post takes in a bundle. `frame` is paid once if any part is sent.
pub data Sizes { frame: Size, headline: Size, summary: Size, body: Size }

// The bytes that take a reader from one depth to another.
pub fn Sizes.between(self, held: Depth, depth: Depth) -> Int {
  if held.includes(depth) { 0 } else { @frame + @up_to(depth) - @up_to(held) }
}

fn Sizes.up_to(self, depth: Depth) -> Int {
  match depth {
    :nothing => 0
    :headline => @headline
    :summary => @headline + @summary
    :body => @headline + @summary + @body
  }
}

// A post, as it stands for one reader. These are listed oldest first, and `parent` is a position in
// that list.
pub data Candidate { parent: Size?, priority: Priority, held: Depth, sizes: Sizes }

pub fn Candidate.cost(self, depth: Depth) -> Int { @sizes.between(@held, depth) }

pub fn parents_come_first(posts: [Candidate]) -> Bool {
  every at, post in posts {
    if post.parent is some(parent) { parent < at } else { true }
  }
}

// The bytes that the first `count` posts take, in a bundle that brings the reader to these depths.
pub spec fn total_cost(posts: [Candidate], depths: [Depth], count: Int) -> Int {
  if not (0 < count <= min(posts.size, depths.size)) { return 0 }
  total_cost(posts, depths, count - 1) + posts[count - 1].cost(depths[count - 1])
}

pub spec fn has_headline(depths: [Depth], at: Int) -> Bool {
  0 <= at < depths.size and depths[at] is not :nothing
}

// The reader keeps what they had, and has the parent's headline for each new headline.
pub spec fn is_coherent(posts: [Candidate], depths: [Depth]) -> Bool {
  depths.size == posts.size and every at, post in posts {
    depths[at].includes(post.held)
      and if post.held is :nothing and has_headline(depths, at) and post.parent is some(parent) {
        has_headline(depths, parent)
      }
  }
}

pub spec fn is_allowed(posts: [Candidate], depths: [Depth], room: Int) -> Bool {
  is_coherent(posts, depths) and total_cost(posts, depths, posts.size) <= room
}

// `depths` has every urgent headline that `other` has.
pub spec fn has_urgent_of(posts: [Candidate], depths: [Depth], other: [Depth]) -> Bool {
  every at, post in posts {
    if post.priority is :urgent and has_headline(other, at) { has_headline(depths, at) }
  }
}

// The post is urgent, and so is every headline that it needs above it.
spec fn stands_alone(posts: [Candidate], at: Int) -> Bool {
  decreases max(at, 0)

  if not (0 <= at < posts.size) or posts[at].priority is :routine { return false }
  parent = posts[at].parent else return true
  parent < at and (posts[parent].held is not :nothing or stands_alone(posts, parent))
}

// `depths` has every such headline that `other` has.
spec fn has_standalone_of(posts: [Candidate], depths: [Depth], other: [Depth]) -> Bool {
  every at in 0..posts.size {
    if stands_alone(posts, at) and has_headline(other, at) { has_headline(depths, at) }
  }
}

// Returns how much of each post the reader will have once the bundle has arrived.
pub fn choose(posts: [Candidate], room: Size) -> List<Depth> {
  require parents_come_first(posts)
  claim is_allowed(posts, result, room)

  // No bundle that fits has these urgent headlines and one more, whatever else it leaves out.
  claim every rival: List<Depth> {
    if is_allowed(posts, rival, room) and has_urgent_of(posts, rival, result) {
      has_urgent_of(posts, result, rival)
    }
  }

  // Nor would one that stands alone fit in place of the routine parents and their urgent replies.
  claim every rival: List<Depth> {
    if is_allowed(posts, rival, room) and has_standalone_of(posts, rival, result) {
      has_standalone_of(posts, result, rival)
    }
  }

  var plan = Plan { depths: posts.map(post => post.held), room }
  proof nothing_new_costs_nothing(posts, plan.depths, posts.size)
  prove every rival: List<Depth> {
    if is_allowed(posts, rival, room) { plan.can_become(rival, posts) }
  }

  turns = turns_of(posts)
  plan.add_headlines(posts, turns, :urgent_alone)
  spec alone = plan
  plan.add_headlines(posts, turns, :urgent_under_routine)
  spec urgent = plan
  plan.start_urgent_threads(posts)
  plan.deepen_all(posts, :urgent, :headline, :summary)
  plan.deepen_all(posts, :urgent, :summary, :body)
  plan.add_headlines(posts, turns, :routine)
  plan.deepen_all(posts, :routine, :headline, :summary)
  plan.deepen_all(posts, :routine, :summary, :body)

  // The first two passes settled the urgent headlines, and the rest only added to them.
  prove plan.extends(urgent, posts)
  prove every rival: List<Depth> {
    if is_allowed(posts, rival, room) and has_urgent_of(posts, rival, plan.depths) {
      has_urgent_of(posts, plan.depths, rival)
    }
  } by {
    prove has_turn_of(turns, :urgent_alone, 0, rival, alone.depths)
  }

  plan.depths
}

// When a headline is packed. Urgent ones that need no routine headline above them go first, so that
// no routine text can crowd them out.
type Turn = urgent_alone | urgent_under_routine | routine

fn turns_of(posts: [Candidate]) -> List<Turn> {
  proved require parents_come_first(posts)
  claim result.size == posts.size and are_turns(posts, result)

  var turns = List<Turn>()
  for post in posts {
    needs_routine = post.parent is some(parent)
      and posts[parent].held is :nothing
      and turns[parent] is not :urgent_alone
    turns.push(match post.priority {
      :urgent => if needs_routine { :urgent_under_routine } else { :urgent_alone }
      :routine => :routine
    })
  }

  turns
}

// A bundle that's being filled, and the bytes that it has left. Each pass goes from the newest post
// to the oldest, and skips what doesn't fit.
type Plan { depths: List<Depth>, room: Int }

// Adds each headline of this turn that fits along with the headlines that it needs.
fn Plan.add_headlines(edit self, posts: [Candidate], turns: [Turn], turn: Turn) {
  proved require @is_sound(posts) and turns.size == posts.size
  claim @extends(old self, posts)
  claim every rival: List<Depth> {
    if (old self).can_become(rival, posts) and has_turn_of(turns, turn, 0, rival, @depths) {
      is_within(@depths, rival) and has_turn_of(turns, turn, 0, @depths, rival)
    }
  }

  for at in reverse 0..posts.size {
    invariant @extends(old self, posts)
    invariant every rival: List<Depth> {
      if (old self).can_become(rival, posts) and has_turn_of(turns, turn, at, rival, @depths) {
        is_within(@depths, rival) and has_turn_of(turns, turn, at, @depths, rival)
      }
    }

    prove every rival: List<Depth> {
      if @can_become(rival, posts) and has_headline(rival, at) {
        thread_cost(posts, @depths, at) <= @room
      }
    } by {
      rival_pays_for_thread(posts, @depths, rival, at, posts.size)
    }

    if turns[at] == turn and @headline_cost(posts, at) <= @room {
      @add_headlines_down_to(posts, at)
    }
  }
}

// The cost of a post's headline and the missing ones above it.
fn Plan.headline_cost(self, posts: [Candidate], at: Size) -> Int {
  proved require @is_sound(posts) and at < posts.size
  claim result == thread_cost(posts, @depths, at)

  if @depths[at] is not :nothing { return 0 }

  // allow(may-not-terminate): a parent comes first, and posting limits how deep replies nest
  above = if posts[at].parent is some(parent) { @headline_cost(posts, parent) } else { 0 }
  above + posts[at].cost(:headline)
}

// An urgent reply may be under more headlines than any one bundle can hold. Sending the first of
// them now lets a later bundle reach it.
fn Plan.start_urgent_threads(edit self, posts: [Candidate]) {
  proved require @is_sound(posts)
  claim @extends(old self, posts)

  for at in reverse 0..posts.size {
    if posts[at].priority is :urgent { @add_headlines_down_to(posts, at) }
  }
}

// Adds the missing headlines from the top of a thread down to this post, until one doesn't fit.
fn Plan.add_headlines_down_to(edit self, posts: [Candidate], at: Size) {
  proved require @is_sound(posts) and at < posts.size
  claim @extends(old self, posts)
  claim every later in at + 1..posts.size { @depths[later] == (old @depths)[later] }
  claim @room >= old @room - thread_cost(posts, old @depths, at)
  claim if thread_cost(posts, old @depths, at) <= old @room { has_headline(@depths, at) }
  claim every rival: List<Depth> {
    if is_coherent(posts, rival) and is_within(old @depths, rival) and has_headline(rival, at) {
      is_within(@depths, rival)
    }
  }

  if @depths[at] is not :nothing { return }
  if posts[at].parent is some(parent) {
    // allow(may-not-terminate): a parent comes first, and posting limits how deep replies nest
    @add_headlines_down_to(posts, parent)
    if @depths[parent] is :nothing { return }
  }

  @deepen_if_fits(posts, at, :headline)
}

fn Plan.deepen_all(edit self, posts: [Candidate], priority: Priority, current: Depth, next: Depth) {
  proved require @is_sound(posts) and current is not :nothing and next.includes(current)
  claim @extends(old self, posts)

  for at in reverse 0..posts.size {
    if posts[at].priority == priority and @depths[at] == current {
      @deepen_if_fits(posts, at, next)
    }
  }
}

fn Plan.deepen_if_fits(edit self, posts: [Candidate], at: Size, depth: Depth) {
  proved require @is_sound(posts) and at < posts.size and depth.includes(@depths[at])
  proved require if @depths[at] is :nothing and posts[at].parent is some(parent) {
    has_headline(@depths, parent)
  }

  claim @extends(old self, posts)

  extra = posts[at].cost(depth) - posts[at].cost(@depths[at])
  if extra <= @room {
    @depths[at] = depth
    @room -= extra
  }
}
