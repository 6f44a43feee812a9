// Chooses which posts go in a bundle, and at what depth. It works on sizes alone.
part proofs/packing

import ./candidate { Candidate }
import ./choice {
  above_thread, are_reachable, has_headline, has_notices_from, has_notices_of, has_part_of,
  has_standalone_of, has_text_of, has_thread_of, has_urgent_of, has_urgent_threads_from,
  has_urgent_threads_of, has_wanted_of, has_whole_threads, is_allowed, is_coherent, is_within,
  needs_above, room_taken, serves_wanted_first, stands_alone, total_cost, with_thread,
}
import ./holding { Depth, Holding }
import ./post { Priority }
import ./waiting { Waiting, digits_waiting, one_post_changes, waiting_after }

pub fn parents_come_first(posts: [Candidate]) -> Bool {
  every at, post in posts {
    if post.parent is some(parent) { parent < at } else { true }
  }
}

// Returns how much of each post the reader will have once the bundle has arrived. `room` is for the
// posts and the digits of what's waiting, so it has to be enough for those of an empty bundle.
// `wanted` has the positions of the posts that the reader asked for, in the order that they gave.
pub fn choose(posts: [Candidate], room: Size, wanted: [Size]) -> List<Holding> {
  require parents_come_first(posts) and wanted.all(at => at < posts.size)
  proved require has_whole_threads(posts)
  proved require digits_waiting(posts, posts.map(post => post.held)) <= room
  claim is_allowed(posts, result, room)

  // No bundle that fits has these urgent notices and one more, whatever else it leaves out.
  claim every rival: List<Holding> {
    if is_allowed(posts, rival, room) and has_notices_of(posts, :urgent, rival, result) {
      has_notices_of(posts, :urgent, result, rival)
    }
  }

  // Nor does one have those notices, these urgent headlines and one more.
  claim every rival: List<Holding> {
    if is_allowed(posts, rival, room)
        and has_notices_of(posts, :urgent, rival, result)
        and has_urgent_of(posts, rival, result) {
      has_urgent_of(posts, result, rival)
    }
  }

  // Nor would one that stands alone fit in place of the routine parents and their urgent replies.
  claim every rival: List<Holding> {
    if is_allowed(posts, rival, room)
        and has_notices_of(posts, :urgent, rival, result)
        and has_standalone_of(posts, rival, result) {
      has_standalone_of(posts, result, rival)
    }
  }

  // Nor does one go as far down every urgent post's thread, and further down one of them.
  claim every rival: List<Holding> {
    if is_allowed(posts, rival, room)
        and has_notices_of(posts, :urgent, rival, result)
        and has_urgent_threads_of(posts, rival, result) {
      has_urgent_threads_of(posts, result, rival)
    }
  }

  // Beside those notices and threads, each wanted post gets all that it could in its turn.
  claim every rival: List<Holding> {
    if is_allowed(posts, rival, room)
        and has_notices_of(posts, :urgent, rival, result)
        and has_urgent_threads_of(posts, rival, result) {
      serves_wanted_first(wanted, wanted.size, result, rival)
    }
  }

  // Nothing at all could be added.
  claim every rival: List<Holding> {
    if is_allowed(posts, rival, room) and is_within(result, rival) { is_within(rival, result) }
  }

  held = posts.map(post => post.held)
  var plan = Plan { depths: held, budget: Budget { room, waiting: waiting_after(posts, held) } }
  proof nothing_new_costs_nothing(posts, plan.depths, posts.size)
  prove every rival: List<Holding> {
    if is_allowed(posts, rival, room) { plan.can_become(rival, posts) }
  }

  turns = turns_of(posts)
  plan.add_warnings(posts, turns)
  spec warned = plan
  plan.start_urgent_threads(posts)
  spec started = plan
  plan.add_wanted(posts, wanted)
  plan.fill_rest(posts, turns)

  // The first step settled the urgent notices and headlines, and the rest only added to them.
  prove plan.extends(warned, posts)
  prove every rival: List<Holding> {
    if is_allowed(posts, rival, room) and has_notices_of(posts, :urgent, rival, plan.depths) {
      has_notices_of(posts, :urgent, rival, warned.depths)
    }
  }

  // A rival that also has as much of their threads was in reach when the wanted posts' turn came.
  prove every rival: List<Holding> {
    if is_allowed(posts, rival, room)
        and has_notices_of(posts, :urgent, rival, plan.depths)
        and has_urgent_threads_of(posts, rival, plan.depths) {
      started.can_become(rival, posts) and has_urgent_threads_of(posts, started.depths, rival)
    }
  } by {
    prove has_urgent_threads_of(posts, rival, started.depths)
    prove every at, post in posts { post.held.has(:headline) or needs_above(posts, at, at) }
  }

  // A rival that has all of this was in reach at each step, which then took all that it has.
  prove every rival: List<Holding> {
    if plan.can_become(rival, posts) { is_within(rival, plan.depths) }
  } by {
    prove has_notices_of(posts, :urgent, rival, warned.depths)
      and has_urgent_of(posts, rival, warned.depths)
  }

  plan.depths
}

// When a headline is packed. Urgent ones that need no routine headline above them go first, so that
// no routine text can crowd them out.
type Turn = urgent_alone | urgent_under_routine | routine

fn turns_of(posts: [Candidate]) -> List<Turn> {
  proved require parents_come_first(posts)
  claim result.size == posts.size and are_turns(posts, result)

  var turns = List<Turn>()
  for post in posts {
    needs_routine = post.parent is some(parent)
      and not posts[parent].held.has(:headline)
      and turns[parent] is not :urgent_alone
    turns.push(match post.priority {
      :urgent => if needs_routine { :urgent_under_routine } else { :urgent_alone }
      :routine => :routine
    })
  }

  turns
}

// The bytes that a bundle's posts have left, and the numbers that still have to be written in them.
type Budget { room: Int, waiting: Waiting }

fn Budget.is_enough(self) -> Bool { @waiting.digits() <= @room }

fn Budget.after_sending(self, post: Candidate, from: Holding, to: Holding) -> Budget {
  Budget {
    room: @room - (post.cost(to) - post.cost(from)),
    waiting: @waiting.after_sending(post, from, to),
  }
}

// A bundle that's being filled. Each pass over the board goes from the newest post to the oldest,
// and skips what doesn't fit.
type Plan { depths: List<Holding>, budget: Budget }

// Adds the urgent notices and headlines, which nothing else may keep out.
fn Plan.add_warnings(edit self, posts: [Candidate], turns: [Turn]) {
  proved require @is_sound(posts) and turns.size == posts.size and are_turns(posts, turns)
  claim @extends(old self, posts)
  claim every rival: List<Holding> {
    if (old self).can_become(rival, posts) and has_notices_of(posts, :urgent, rival, @depths) {
      has_notices_of(posts, :urgent, @depths, rival)
        and (if has_standalone_of(posts, rival, @depths) {
          has_standalone_of(posts, @depths, rival)
        })
        and if has_urgent_of(posts, rival, @depths) {
          is_within(@depths, rival) and has_urgent_of(posts, @depths, rival)
        }
    }
  }

  @add_notices(posts, :urgent)
  @add_headlines(posts, turns, :urgent_alone)
  @add_headlines(posts, turns, :urgent_under_routine)
}

// Fills the room that the warnings and the wanted posts have left.
fn Plan.fill_rest(edit self, posts: [Candidate], turns: [Turn]) {
  proved require @is_sound(posts) and turns.size == posts.size and are_turns(posts, turns)
  claim @extends(old self, posts)
  claim every rival: List<Holding> {
    if @can_become(rival, posts)
        and has_notices_of(posts, :urgent, old @depths, rival)
        and has_urgent_of(posts, old @depths, rival) {
      is_within(rival, @depths)
    }
  }

  @deepen_all(posts, :urgent, :headline, :summary)
  @deepen_all(posts, :urgent, :summary, :body)
  spec all_urgent = self
  @add_notices(posts, :routine)
  spec all_notices = self
  @add_headlines(posts, turns, :routine)
  spec routine = self
  @deepen_all(posts, :routine, :headline, :summary)
  @deepen_all(posts, :routine, :summary, :body)

  prove every rival: List<Holding> {
    if @can_become(rival, posts)
        and has_notices_of(posts, :urgent, old @depths, rival)
        and has_urgent_of(posts, old @depths, rival) {
      is_within(rival, @depths)
    }
  } by {
    // Each plan along the way is within the rival.
    prove all_urgent.can_become(rival, posts) and all_notices.can_become(rival, posts)
    prove routine.can_become(rival, posts)

    // So each pass leaves nothing of its kind that the rival has.
    prove has_notices_of(posts, :routine, all_notices.depths, rival)
    prove has_part_of(posts, :urgent, :summary, all_urgent.depths, rival)
    prove has_part_of(posts, :urgent, :body, all_urgent.depths, rival)
    prove has_turn_of(turns, :routine, routine.depths, rival)
    prove has_part_of(posts, :routine, :headline, routine.depths, rival)

    // The last two passes complete that list.
    prove has_part_of(posts, :routine, :summary, @depths, rival)
    prove has_part_of(posts, :routine, :body, @depths, rival)
  }
}

fn Plan.add_notices(edit self, posts: [Candidate], priority: Priority) {
  proved require @is_sound(posts)
  claim @extends(old self, posts)
  claim every rival: List<Holding> {
    if (old self).can_become(rival, posts) and has_notices_of(posts, priority, rival, @depths) {
      is_within(@depths, rival) and has_notices_of(posts, priority, @depths, rival)
    }
  }

  for at in reverse 0..posts.size {
    invariant @extends(old self, posts)
    invariant every rival: List<Holding> {
      if (old self).can_become(rival, posts)
          and has_notices_from(posts, priority, at, rival, @depths) {
        is_within(@depths, rival) and has_notices_from(posts, priority, at, @depths, rival)
      }
    }

    if posts[at].owed_notice != priority { continue }
    told = posts[at].after_entry(@depths[at].depth)
    prove every rival: List<Holding> {
      if @can_become(rival, posts) and rival[at].has_marks {
        room_taken(posts, @depths.with_item_at(at, told)) <= @allowance(posts)
      }
    } by {
      less_takes_less(posts, @depths.with_item_at(at, told), rival)
    }

    @deepen_if_fits(posts, at, told)
  }
}

// Adds each headline of this turn that fits along with the headlines that it needs.
fn Plan.add_headlines(edit self, posts: [Candidate], turns: [Turn], turn: Turn) {
  proved require @is_sound(posts) and turns.size == posts.size
  claim @extends(old self, posts)
  claim every rival: List<Holding> {
    if (old self).can_become(rival, posts) and has_turn_of(turns, turn, rival, @depths) {
      is_within(@depths, rival) and has_turn_of(turns, turn, @depths, rival)
    }
  }

  for at in reverse 0..posts.size {
    invariant @extends(old self, posts)
    invariant every rival: List<Holding> {
      if (old self).can_become(rival, posts) and has_turn_from(turns, turn, at, rival, @depths) {
        is_within(@depths, rival) and has_turn_from(turns, turn, at, @depths, rival)
      }
    }

    if turns[at] == turn { @add_thread_if_fits(posts, at) }
  }
}

fn Plan.add_wanted(edit self, posts: [Candidate], wanted: [Size]) {
  proved require @is_sound(posts) and wanted.all(at => at < posts.size)
  claim @extends(old self, posts)
  claim every rival: List<Holding> {
    if (old self).can_become(rival, posts) {
      serves_wanted_first(wanted, wanted.size, @depths, rival)
    }
  }

  for place, at in wanted {
    invariant @extends(old self, posts)
    invariant every rival: List<Holding> {
      if (old self).can_become(rival, posts) and has_wanted_of(wanted, place, rival, @depths) {
        is_within(@depths, rival)
      }
    }

    invariant every rival: List<Holding> {
      if (old self).can_become(rival, posts) { serves_wanted_first(wanted, place, @depths, rival) }
    }

    @add_text_that_fits(posts, at)
  }
}

// Adds as much of one post's text as is waiting and fits.
fn Plan.add_text_that_fits(edit self, posts: [Candidate], at: Size) {
  proved require @is_sound(posts) and at < posts.size
  claim @extends(old self, posts)
  claim every rival: List<Holding> {
    if (old self).can_become(rival, posts) {
      has_text_of(at, @depths, rival)
        and if has_text_of(at, rival, @depths) { is_within(@depths, rival) }
    }
  }

  @add_thread_if_fits(posts, at)
  @add_part_if_fits(posts, at, :headline, :summary)
  @add_part_if_fits(posts, at, :summary, :body)
}

// Adds a post's headline and the missing ones above it, unless they don't all fit.
fn Plan.add_thread_if_fits(edit self, posts: [Candidate], at: Size) {
  proved require @is_sound(posts) and at < posts.size
  claim @extends(old self, posts)
  claim every later in at + 1..posts.size { @depths[later] == (old @depths)[later] }
  claim if not has_headline(@depths, at) or has_headline(old @depths, at) { @depths == old @depths }
  claim every rival: List<Holding> {
    if (old self).can_become(rival, posts) and has_headline(rival, at) {
      has_headline(@depths, at) and is_within(@depths, rival)
    }
  }

  prove every rival: List<Holding> {
    if @can_become(rival, posts) and has_headline(rival, at) { @has_room_for_thread(posts, at) }
  } by {
    rival_has_thread(posts, @depths, rival, at)
    thread_is_reachable(posts, @depths, at)
    less_takes_less(posts, with_thread(posts, @depths, at), rival)
  }

  if not posts[at].goal.has(:headline) { return }
  if @budget_after_thread(posts, at, @budget.room) is some(left) and left.is_enough() {
    @add_headlines_down_to(posts, at)
  }
}

// What would be left after a post's headline and the missing ones above it. It returns none as soon
// as they cost more than `room`, which saves walking the rest of a long thread.
fn Plan.budget_after_thread(self, posts: [Candidate], at: Size, room: Int) -> Budget? {
  proved require @is_sound(posts) and at < posts.size
  proved require has_headline(@depths, at) or posts[at].goal.has(:headline)
  spec thread = with_thread(posts, @depths, at)
  claim if result is some(budget) {
    budget.describes(posts, thread, @allowance(posts))
  } else {
    total_cost(posts, thread, posts.size) > total_cost(posts, @depths, posts.size) + room
  }

  if @depths[at].has(:headline) { return @budget }
  holding = posts[at].after_entry(:headline)
  proof thread_is_reachable(posts, @depths, at)
  proof waiting.digits_cost_less_than_parts(posts, @depths, above_thread(posts, @depths, at))
  proof one_post_changes(posts, above_thread(posts, @depths, at), at, holding)
  room_above = room - (posts[at].cost(holding) - posts[at].cost(@depths[at]))
  if room_above < 0 { return none }

  above = if posts[at].parent is some(parent) {
    // allow(may-not-terminate): a parent comes first, and posting limits how deep replies nest
    try @budget_after_thread(posts, parent, room_above)
  } else {
    @budget
  }

  above.after_sending(posts[at], @depths[at], holding)
}

// An urgent reply may be under more headlines than any one bundle can hold. Sending the first of
// them now lets a later bundle reach it.
fn Plan.start_urgent_threads(edit self, posts: [Candidate]) {
  proved require @is_sound(posts)
  claim @extends(old self, posts)
  claim every rival: List<Holding> {
    if (old self).can_become(rival, posts) and has_urgent_threads_of(posts, rival, @depths) {
      is_within(@depths, rival) and has_urgent_threads_of(posts, @depths, rival)
    }
  }

  for at in reverse 0..posts.size {
    invariant @extends(old self, posts)
    invariant every rival: List<Holding> {
      if (old self).can_become(rival, posts)
          and has_urgent_threads_from(posts, at, rival, @depths) {
        is_within(@depths, rival) and has_urgent_threads_from(posts, at, @depths, rival)
      }
    }

    if posts[at].priority is :urgent and posts[at].goal.has(:headline) {
      @add_headlines_down_to(posts, at)
    }
  }
}

// Adds the missing headlines from the top of a thread down to this post, until one doesn't fit.
fn Plan.add_headlines_down_to(edit self, posts: [Candidate], at: Size) {
  proved require @is_sound(posts) and at < posts.size
  proved require has_headline(@depths, at) or posts[at].goal.has(:headline)
  claim @extends(old self, posts)
  claim every later in at + 1..posts.size { @depths[later] == (old @depths)[later] }
  claim if (old self).has_room_for_thread(posts, at) {
    @depths == with_thread(posts, old @depths, at)
  }

  claim every rival: List<Holding> {
    if is_coherent(posts, rival) and is_within(old @depths, rival) and has_headline(rival, at) {
      is_within(@depths, rival)
    }
  }

  claim every rival: List<Holding> {
    if (old self).can_become(rival, posts) and has_thread_of(posts, at, rival, @depths) {
      is_within(@depths, rival) and has_thread_of(posts, at, @depths, rival)
    }
  }

  if @depths[at].has(:headline) {
    proof headline_has_thread(posts, @depths, at)
    return
  }

  proof thread_is_reachable(posts, @depths, at)
  proof less_takes_less(posts, above_thread(posts, @depths, at), with_thread(posts, @depths, at))
  if posts[at].parent is some(parent) {
    // allow(may-not-terminate): a parent comes first, and posting limits how deep replies nest
    @add_headlines_down_to(posts, parent)
    prove every rival: List<Holding> {
      if has_thread_of(posts, at, rival, @depths) { has_thread_of(posts, parent, rival, @depths) }
    }

    if not @depths[parent].has(:headline) { return }
  }

  spec above = self
  spec deeper = @depths.with_item_at(at, posts[at].after_entry(:headline))
  prove every rival: List<Holding> {
    if (old self).can_become(rival, posts) and has_thread_of(posts, at, rival, above.depths) {
      above.can_become(rival, posts)
    }
  }

  prove every rival: List<Holding> {
    if above.can_become(rival, posts) and has_headline(rival, at) {
      is_within(deeper, rival) and room_taken(posts, deeper) <= @allowance(posts)
    }
  } by {
    less_takes_less(posts, deeper, rival)
  }

  @deepen_if_fits(posts, at, posts[at].after_entry(:headline))
  prove needs_above(posts, at, at)
}

fn Plan.deepen_all(edit self, posts: [Candidate], priority: Priority, current: Depth, next: Depth) {
  proved require @is_sound(posts) and current.includes(:headline) and Int(next) == Int(current) + 1
  claim @extends(old self, posts)
  claim every rival: List<Holding> {
    if @can_become(rival, posts) and has_part_of(posts, priority, current, old @depths, rival) {
      has_part_of(posts, priority, next, @depths, rival)
    }
  }

  for at in reverse 0..posts.size {
    invariant @extends(old self, posts)
    invariant every rival: List<Holding> {
      if @can_become(rival, posts) and has_part_of(posts, priority, current, old @depths, rival) {
        every done in at..posts.size {
          if posts[done].priority == priority
              and posts[done].awaits(next)
              and rival[done].has(next) {
            @depths[done].has(next)
          }
        }
      }
    }

    if posts[at].priority == priority { @add_part_if_fits(posts, at, current, next) }
  }
}

// Adds a post's summary or body, if that's the next part that's waiting and it fits.
fn Plan.add_part_if_fits(edit self, posts: [Candidate], at: Size, current: Depth, next: Depth) {
  proved require @is_sound(posts) and at < posts.size
  proved require current.includes(:headline) and Int(next) == Int(current) + 1

  spec is_next = (old @depths)[at].depth == current and posts[at].awaits(next)
  claim @extends(old self, posts)
  claim @depths == old @depths
    or (is_next and @depths == (old @depths).with_item_at(at, posts[at].after_entry(next)))
  claim every rival: List<Holding> {
    if is_next and (old self).can_become(rival, posts) and rival[at].has(next) {
      @depths[at].depth == next
    }
  }

  prove every rival: List<Holding> {
    if is_next and @can_become(rival, posts) and rival[at].has(next) {
      room_taken(posts, @depths.with_item_at(at, posts[at].after_entry(next))) <= @allowance(posts)
    }
  } by {
    less_takes_less(posts, @depths.with_item_at(at, posts[at].after_entry(next)), rival)
  }

  if @depths[at].depth == current and posts[at].awaits(next) {
    @deepen_if_fits(posts, at, posts[at].after_entry(next))
  }
}

fn Plan.deepen_if_fits(edit self, posts: [Candidate], at: Size, holding: Holding) {
  proved require @is_sound(posts) and at < posts.size and holding.includes(@depths[at])
  proved require posts[at].can_reach(holding)
  proved require if holding.has(:headline)
      and not @depths[at].has(:headline)
      and posts[at].parent is some(parent) {
    has_headline(@depths, parent)
  }

  spec deeper = (old @depths).with_item_at(at, holding)
  claim @extends(old self, posts)
  claim @depths == if room_taken(posts, deeper) <= @allowance(posts) { deeper } else { old @depths }

  proof one_post_changes(posts, @depths, at, holding)
  budget = @budget.after_sending(posts[at], @depths[at], holding)
  if budget.is_enough() {
    @depths[at] = holding
    @budget = budget
  }
}
