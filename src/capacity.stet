// Posts are never removed, so they stop while there's still room to read them. The store's own
// limit is too high for that: it leaves none to pack a bundle in, and lets staff use up its
// reserve.
import runtime

pub type Gauge { is_full: Bool = false }
pub locked port Capacity = Gauge { measure }

pub fn Gauge.new() -> Gauge { Gauge {} }

// The memory that's kept wavers as connections come and go. So a full board stays full until it has
// clearly fallen, or it would take some posts and refuse others.
pub fn Gauge.measure(edit self, kept: Int, limit: Int) -> Bool {
  slack = if @is_full { limit / 32 } else { 0 }
  @is_full = kept > limit / 2 - slack
  @is_full
}

pub fn is_board_full() -> Bool {
  limit = runtime.read(:memory_limit) else return false
  kept = runtime.read(:memory_long_lived) else panic("a runtime that limits memory measures it")
  Capacity.measure(kept, limit)
}

test "a board fills at half of the memory, and stays full until a 32nd of it is freed" {
  var gauge = Gauge()
  expect [64, 65, 61, 60, 64].map(kept => gauge.measure(kept, 128))
    == [false, true, true, false, false]
}
