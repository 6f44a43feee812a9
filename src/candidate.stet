// A post as the packer sees it: what one reader is owed of it, and what each part would cost.
import ./holding { Depth, Holding }
import ./post { Priority }

// The bytes that each part of a post takes in a bundle. `frame` is paid once if anything is sent,
// and includes any marks.
pub data Sizes { frame: Size, headline: Size, summary: Size, body: Size }

// The bytes of the entry that takes a reader from one holding to another.
pub fn Sizes.between(self, from: Holding, to: Holding) -> Int {
  if from.includes(to) { return 0 }
  @frame + @up_to(from.plus(to).depth) - @up_to(from.depth)
}

fn Sizes.up_to(self, depth: Depth) -> Int {
  match depth {
    :nothing => 0
    :headline => @headline
    :summary => @headline + @summary
    :body => @headline + @summary + @body
  }
}

// A post, as it stands for one reader. These are listed oldest first, and `parent` is a position in
// that list.
pub data Candidate {
  parent: Size?,
  priority: Priority,      // of its text, which is routine once it has ended
  owed_notice: Priority?,  // The reader is owed a notice of this priority.
  held: Holding,
  goal: Holding,  // what the reader has once none of it is waiting
  sizes: Sizes,
} where is_legal(held, goal, owed_notice is not none) and pays_its_way(held, goal, sizes)

fn is_legal(held: Holding, goal: Holding, is_owed_notice: Bool) -> Bool {
  if not goal.includes(held) { return false }
  if goal.has_marks == held.has_marks { return not is_owed_notice }

  // Marks come alone only as a notice, and the only text that comes with them is the headline.
  if goal.depth == held.depth { is_owed_notice } else { goal.depth is :headline }
}

// Sending something can take digits off the numbers that are waiting, but within these bounds it
// never saves more than it costs. So what didn't fit in a bundle can't fit later. They're here for
// the proof of `parts_pay_for_width`, and every real post is proved to meet them.
fn pays_its_way(held: Holding, goal: Holding, sizes: Sizes) -> Bool {
  awaits_more_than_headline = goal.has(:summary) and goal.depth != held.depth
  (goal.has_marks == held.has_marks or sizes.frame >= min_notice_size)
    and (held.has(:headline) or sizes.is_large_enough(sizes.headline))
    and (not awaits_more_than_headline or sizes.is_large_enough(min(sizes.summary, sizes.body)))
}

const min_notice_size = `,{"id":1,"withdrawn":true}`.size
const min_part_size = `,"body":`.size  // the shortest label

// A post's last part takes its frame off what's waiting too, even if an earlier part paid for that.
// So a frame can be only this many times as large as a part. The worst real case is the shortest
// part in the frame of the longest id, which is 8 bytes in 27.
const max_frame_per_part = 4

fn Sizes.is_large_enough(self, part_size: Size) -> Bool {
  part_size >= min_part_size and @frame <= max_frame_per_part * part_size
}

pub fn Candidate.cost(self, holding: Holding) -> Int { @sizes.between(@held, holding) }

// Whether this part counts as waiting until the reader has it.
pub fn Candidate.awaits(self, part: Depth) -> Bool { @goal.has(part) }

pub fn Candidate.awaits_notice(self) -> Bool { @owed_notice is not none }

// What the reader has after an entry that goes to this depth. Any entry brings the post's marks.
pub fn Candidate.after_entry(self, depth: Depth) -> Holding { Holding(depth, @goal.has_marks) }

// Whether the reader may have this much of the post once a bundle has arrived.
pub spec fn Candidate.can_reach(self, holding: Holding) -> Bool {
  if holding == @held { return true }
  holding == @after_entry(holding.depth)
    and holding.includes(@held)
    and @goal.includes(holding)
    and (holding.depth != @held.depth or @awaits_notice())
}

pub fn parents_come_first(posts: [Candidate]) -> Bool {
  every at, post in posts {
    if post.parent is some(parent) { parent < at } else { true }
  }
}
