// Chooses which posts go in a bundle, and at what depth. It works on sizes alone.
//
// `choose` comes first, and then its four steps in order. Each pass over the board goes from the
// newest post to the oldest, and skips what doesn't fit. choice.stet has the terms in the claims.
part plan, proofs/packing

import ./candidate { Candidate, parents_come_first }
import ./choice {
  above_thread, are_reachable, has_headline, has_notices_from, has_notices_of, has_part_of,
  has_standalone_of, has_text_of, has_thread_of, has_urgent_of, has_urgent_threads_from,
  has_urgent_threads_of, has_wanted_of, has_whole_threads, is_allowed, is_coherent, is_within,
  needs_above, room_taken, serves_wanted_first, stands_alone, total_cost, with_thread,
}
import ./holding { Depth, Holding }
import ./post { Priority }
import ./waiting { Waiting, width_waiting, one_post_changes, waiting_after }

// Returns how much of each post the reader will have once the bundle has arrived. `room` is for the
// posts and the `width` of what's waiting, so it has to be enough for that of an empty bundle.
// `wanted` has the positions of the posts that the reader asked for, in the order that they gave.
pub fn choose(posts: [Candidate], room: Size, wanted: [Size]) -> List<Holding> {
  require parents_come_first(posts) and wanted.all(at => at < posts.size)
  proved require has_whole_threads(posts)
  proved require width_waiting(posts, posts.map(post => post.held)) <= room
  claim is_allowed(posts, result, room)

  // No bundle that fits has these urgent notices and one more, whatever else it leaves out.
  claim every rival: List<Holding> {
    if is_allowed(posts, rival, room) and has_notices_of(posts, :urgent, rival, result) {
      has_notices_of(posts, :urgent, result, rival)
    }
  }

  // Nor does one have those notices, these urgent headlines and one more.
  claim every rival: List<Holding> {
    if is_allowed(posts, rival, room)
        and has_notices_of(posts, :urgent, rival, result)
        and has_urgent_of(posts, rival, result) {
      has_urgent_of(posts, result, rival)
    }
  }

  // Nor would one that stands alone fit in place of the routine parents and their urgent replies.
  claim every rival: List<Holding> {
    if is_allowed(posts, rival, room)
        and has_notices_of(posts, :urgent, rival, result)
        and has_standalone_of(posts, rival, result) {
      has_standalone_of(posts, result, rival)
    }
  }

  // Nor does one go as far down every urgent post's thread, and further down one of them.
  claim every rival: List<Holding> {
    if is_allowed(posts, rival, room)
        and has_notices_of(posts, :urgent, rival, result)
        and has_urgent_threads_of(posts, rival, result) {
      has_urgent_threads_of(posts, result, rival)
    }
  }

  // Beside those notices and threads, each wanted post gets all that it could in its turn.
  claim every rival: List<Holding> {
    if is_allowed(posts, rival, room)
        and has_notices_of(posts, :urgent, rival, result)
        and has_urgent_threads_of(posts, rival, result) {
      serves_wanted_first(wanted, wanted.size, result, rival)
    }
  }

  // Nothing at all could be added.
  claim every rival: List<Holding> {
    if is_allowed(posts, rival, room) and is_within(result, rival) { is_within(rival, result) }
  }

  held = posts.map(post => post.held)
  var plan = Plan { holdings: held, budget: Budget { room, waiting: waiting_after(posts, held) } }
  proof nothing_new_costs_nothing(posts, plan.holdings, posts.size)
  prove every rival: List<Holding> {
    if is_allowed(posts, rival, room) { plan.can_become(rival, posts) }
  }

  turns = turns_of(posts)
  plan.add_warnings(posts, turns)
  spec warned = plan
  plan.start_urgent_threads(posts)
  spec started = plan
  plan.add_wanted(posts, wanted)
  plan.fill_rest(posts, turns)

  // The first step settled the urgent notices and headlines, and the rest only added to them.
  prove plan.extends(warned, posts)
  prove every rival: List<Holding> {
    if is_allowed(posts, rival, room) and has_notices_of(posts, :urgent, rival, plan.holdings) {
      has_notices_of(posts, :urgent, rival, warned.holdings)
    }
  }

  // A rival that also has as much of their threads was in reach when the wanted posts' turn came.
  prove every rival: List<Holding> {
    if is_allowed(posts, rival, room)
        and has_notices_of(posts, :urgent, rival, plan.holdings)
        and has_urgent_threads_of(posts, rival, plan.holdings) {
      started.can_become(rival, posts) and has_urgent_threads_of(posts, started.holdings, rival)
    }
  } by {
    prove has_urgent_threads_of(posts, rival, started.holdings)
    prove every at, post in posts { post.held.has(:headline) or needs_above(posts, at, at) }
  }

  // A rival that has all of this was in reach at each step, which then took all that it has.
  prove every rival: List<Holding> {
    if plan.can_become(rival, posts) { is_within(rival, plan.holdings) }
  } by {
    prove has_notices_of(posts, :urgent, rival, warned.holdings)
      and has_urgent_of(posts, rival, warned.holdings)
  }

  plan.holdings
}

// Adds the urgent notices and headlines, which nothing else may keep out.
fn Plan.add_warnings(edit self, posts: [Candidate], turns: [Turn]) {
  proved require @is_sound(posts) and turns.size == posts.size and are_turns(posts, turns)
  claim @extends(old self, posts)
  claim every rival: List<Holding> {
    if (old self).can_become(rival, posts) and has_notices_of(posts, :urgent, rival, @holdings) {
      has_notices_of(posts, :urgent, @holdings, rival)
        and (if has_standalone_of(posts, rival, @holdings) {
          has_standalone_of(posts, @holdings, rival)
        })
        and if has_urgent_of(posts, rival, @holdings) {
          is_within(@holdings, rival) and has_urgent_of(posts, @holdings, rival)
        }
    }
  }

  @add_notices(posts, :urgent)
  @add_headlines(posts, turns, :urgent_alone)
  @add_headlines(posts, turns, :urgent_under_routine)
}

// An urgent reply may be under more headlines than any one bundle can hold. Sending the first of
// them now lets a later bundle reach it.
fn Plan.start_urgent_threads(edit self, posts: [Candidate]) {
  proved require @is_sound(posts)
  claim @extends(old self, posts)
  claim every rival: List<Holding> {
    if (old self).can_become(rival, posts) and has_urgent_threads_of(posts, rival, @holdings) {
      is_within(@holdings, rival) and has_urgent_threads_of(posts, @holdings, rival)
    }
  }

  for at in reverse 0..posts.size {
    invariant @extends(old self, posts)
    invariant every rival: List<Holding> {
      if (old self).can_become(rival, posts)
          and has_urgent_threads_from(posts, at, rival, @holdings) {
        is_within(@holdings, rival) and has_urgent_threads_from(posts, at, @holdings, rival)
      }
    }

    if posts[at].priority is :urgent and posts[at].goal.has(:headline) {
      @add_headlines_down_to(posts, at)
    }
  }
}

// Gives each wanted post all that fits, before the next gets any.
fn Plan.add_wanted(edit self, posts: [Candidate], wanted: [Size]) {
  proved require @is_sound(posts) and wanted.all(at => at < posts.size)
  claim @extends(old self, posts)
  claim every rival: List<Holding> {
    if (old self).can_become(rival, posts) {
      serves_wanted_first(wanted, wanted.size, @holdings, rival)
    }
  }

  for place, at in wanted {
    invariant @extends(old self, posts)
    invariant every rival: List<Holding> {
      if (old self).can_become(rival, posts) and has_wanted_of(wanted, place, rival, @holdings) {
        is_within(@holdings, rival)
      }
    }

    // Each wanted post so far has had all that it could in its turn.
    invariant every rival: List<Holding> {
      if (old self).can_become(rival, posts) {
        serves_wanted_first(wanted, place, @holdings, rival)
      }
    }

    @add_text_that_fits(posts, at)
  }
}

// Fills the room that the warnings and the wanted posts have left.
fn Plan.fill_rest(edit self, posts: [Candidate], turns: [Turn]) {
  proved require @is_sound(posts) and turns.size == posts.size and are_turns(posts, turns)
  claim @extends(old self, posts)
  claim every rival: List<Holding> {
    if @can_become(rival, posts)
        and has_notices_of(posts, :urgent, old @holdings, rival)
        and has_urgent_of(posts, old @holdings, rival) {
      is_within(rival, @holdings)
    }
  }

  @add_parts(posts, :urgent, :headline, :summary)
  @add_parts(posts, :urgent, :summary, :body)
  spec all_urgent = self
  @add_notices(posts, :routine)
  spec all_notices = self
  @add_headlines(posts, turns, :routine)
  spec routine = self
  @add_parts(posts, :routine, :headline, :summary)
  @add_parts(posts, :routine, :summary, :body)

  prove every rival: List<Holding> {
    if @can_become(rival, posts)
        and has_notices_of(posts, :urgent, old @holdings, rival)
        and has_urgent_of(posts, old @holdings, rival) {
      is_within(rival, @holdings)
    }
  } by {
    // Each plan along the way is within the rival.
    prove all_urgent.can_become(rival, posts) and all_notices.can_become(rival, posts)
    prove routine.can_become(rival, posts)

    // So each pass leaves nothing of its kind that the rival has.
    prove has_notices_of(posts, :routine, all_notices.holdings, rival)
    prove has_part_of(posts, :urgent, :summary, all_urgent.holdings, rival)
    prove has_part_of(posts, :urgent, :body, all_urgent.holdings, rival)
    prove has_turn_of(turns, :routine, routine.holdings, rival)
    prove has_part_of(posts, :routine, :headline, routine.holdings, rival)

    // The last two passes complete that list.
    prove has_part_of(posts, :routine, :summary, @holdings, rival)
    prove has_part_of(posts, :routine, :body, @holdings, rival)
  }
}

// The passes that those steps share.

fn Plan.add_notices(edit self, posts: [Candidate], priority: Priority) {
  proved require @is_sound(posts)
  claim @extends(old self, posts)
  claim every rival: List<Holding> {
    if (old self).can_become(rival, posts) and has_notices_of(posts, priority, rival, @holdings) {
      is_within(@holdings, rival) and has_notices_of(posts, priority, @holdings, rival)
    }
  }

  for at in reverse 0..posts.size {
    invariant @extends(old self, posts)
    invariant every rival: List<Holding> {
      if (old self).can_become(rival, posts)
          and has_notices_from(posts, priority, at, rival, @holdings) {
        is_within(@holdings, rival) and has_notices_from(posts, priority, at, @holdings, rival)
      }
    }

    if posts[at].owed_notice != priority { continue }
    told = posts[at].after_entry(@holdings[at].depth)
    prove every rival: List<Holding> {
      if @can_become(rival, posts) and rival[at].has_marks {
        room_taken(posts, @holdings.with_item_at(at, told)) <= @allowance(posts)
      }
    } by {
      less_takes_less(posts, @holdings.with_item_at(at, told), rival)
    }

    @add_if_fits(posts, at, told)
  }
}

// When a headline is packed. Urgent ones that need no routine headline above them go first, so that
// no routine text can crowd them out.
type Turn = urgent_alone | urgent_under_routine | routine

fn turns_of(posts: [Candidate]) -> List<Turn> {
  proved require parents_come_first(posts)
  claim result.size == posts.size and are_turns(posts, result)

  var turns = List<Turn>()
  for post in posts {
    needs_routine = post.parent is some(parent)
      and not posts[parent].held.has(:headline)
      and turns[parent] is not :urgent_alone
    turns.push(match post.priority {
      :urgent => if needs_routine { :urgent_under_routine } else { :urgent_alone }
      :routine => :routine
    })
  }

  turns
}

// Adds each headline of this turn that fits along with the headlines that it needs.
fn Plan.add_headlines(edit self, posts: [Candidate], turns: [Turn], turn: Turn) {
  proved require @is_sound(posts) and turns.size == posts.size
  claim @extends(old self, posts)
  claim every rival: List<Holding> {
    if (old self).can_become(rival, posts) and has_turn_of(turns, turn, rival, @holdings) {
      is_within(@holdings, rival) and has_turn_of(turns, turn, @holdings, rival)
    }
  }

  for at in reverse 0..posts.size {
    invariant @extends(old self, posts)
    invariant every rival: List<Holding> {
      if (old self).can_become(rival, posts) and has_turn_from(turns, turn, at, rival, @holdings) {
        is_within(@holdings, rival) and has_turn_from(turns, turn, at, @holdings, rival)
      }
    }

    if turns[at] == turn { @add_thread_if_fits(posts, at) }
  }
}

fn Plan.add_parts(edit self, posts: [Candidate], priority: Priority, current: Depth, next: Depth) {
  proved require @is_sound(posts) and current.includes(:headline) and Int(next) == Int(current) + 1
  claim @extends(old self, posts)
  claim every rival: List<Holding> {
    if @can_become(rival, posts) and has_part_of(posts, priority, current, old @holdings, rival) {
      has_part_of(posts, priority, next, @holdings, rival)
    }
  }

  for at in reverse 0..posts.size {
    invariant @extends(old self, posts)
    invariant every rival: List<Holding> {
      if @can_become(rival, posts) and has_part_of(posts, priority, current, old @holdings, rival) {
        every done in at..posts.size {
          if posts[done].priority == priority
              and posts[done].awaits(next)
              and rival[done].has(next) {
            @holdings[done].has(next)
          }
        }
      }
    }

    if posts[at].priority == priority { @add_part_if_fits(posts, at, current, next) }
  }
}
