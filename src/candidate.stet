// A post as the packer sees it: what one reader is owed of it, and what each part would cost.
import ./post { Depth, Priority }

// The bytes that each part of a post takes in a bundle. `frame` is paid once if any part is sent,
// and includes any marks.
pub data Sizes { frame: Size, headline: Size, summary: Size, body: Size }

// The bytes that take a reader from one depth to another.
pub fn Sizes.between(self, held: Depth, depth: Depth) -> Int {
  if held.includes(depth) { return 0 }
  if depth is :notice { return @frame }
  if depth is :marks {
    return if held.has_headline() { @frame } else { @frame + @headline }
  }

  @frame + @up_to(depth) - @up_to(held)
}

fn Sizes.up_to(self, depth: Depth) -> Int {
  match depth {
    :nothing | :notice => 0
    :headline => @headline
    :summary => @headline + @summary
    :body | :marks => @headline + @summary + @body
  }
}

// A post, as it stands for one reader. These are listed oldest first, and `parent` is a position in
// that list. `goal` is the most that may be sent, which is less than all once the post has ended.
//
// Sending a part can take digits off the numbers that are waiting, but within these bounds it never
// saves more than it costs. So what didn't fit in a bundle can't fit later.
pub data Candidate {
  parent: Size?,
  priority: Priority,  // of its text, which is routine once it has ended
  notice: Priority?,   // The reader is owed a notice of this priority.
  held: Depth,
  goal: Depth,
  sizes: Sizes,
}
  where (goal is not :summary | :body or sizes.frame <= max_frame_size)
    and (goal is not :notice | :marks or sizes.frame >= min_notice_size)
    and min(sizes.summary, sizes.body) >= min_part_size
    and (held.has_headline() or sizes.headline >= min_part_size)
    // A headline that joins its notice takes their whole entry off what's waiting.
    and (held.has_headline() or notice is none or sizes.frame <= 4 * sizes.headline)
    // Only a withdrawn post has a notice, which is owed to anyone with its text and not its marks.
    and match goal {
      :notice => notice is not none and held is :nothing
      :marks => held is :nothing or (notice is none) == held.includes(:notice)
      :nothing => notice is none
      :headline | :summary | :body => notice is none and held is not :notice
    }

const max_frame_size = 28   // a comma, braces, and the longest id with its label
const min_notice_size = 26  // a comma and the shortest notice
const min_part_size = 8     // the shortest label

pub fn Candidate.cost(self, depth: Depth) -> Int { @sizes.between(@held, depth) }

// Whether the reader may have this much of the post once a bundle has arrived.
pub fn Candidate.can_reach(self, depth: Depth) -> Bool {
  if depth == @held { return true }
  if @goal is not :marks { return depth.includes(@held) and @goal.includes(depth) }
  depth is :marks or (depth is :notice and @held is :nothing and @awaits(:notice))
}

// The depth that its headline brings the reader to. A withdrawn post's comes with its marks.
pub fn Candidate.headline_depth(self) -> Depth {
  if @goal is :marks { :marks } else { :headline }
}

// Whether this part counts as waiting until it's sent.
pub fn Candidate.awaits(self, part: Depth) -> Bool {
  if part is :notice { return @notice is not none }
  if @goal is :marks {
    part is :headline and not @held.has_headline()
  } else {
    @goal.includes(part)
  }
}

pub fn Candidate.is_notice(self, priority: Priority) -> Bool { @notice == priority }
