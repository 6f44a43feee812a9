// What a reader has of one post.

// How much of a post's text someone has. Each depth includes those before it.
pub type Depth = nothing | headline | summary | body

pub fn Depth.includes(self, other: Depth) -> Bool { Int(self) >= Int(other) }

// A post's marks say that it was withdrawn. A reader may have those with any depth of its text.
pub data Holding { depth: Depth, has_marks: Bool }

pub fn Holding.new(depth: Depth, has_marks: Bool = false) -> Holding {
  Holding { depth, has_marks }
}

pub fn Holding.has(self, part: Depth) -> Bool { @depth.includes(part) }

pub fn Holding.includes(self, other: Holding) -> Bool {
  @has(other.depth) and (@has_marks or not other.has_marks)
}

// What someone has who has both of these.
pub fn Holding.plus(self, other: Holding) -> Holding {
  claim every more: Holding {
    more.includes(result) == (more.includes(self) and more.includes(other))
  }

  Holding {
    depth: if @has(other.depth) { @depth } else { other.depth },
    has_marks: @has_marks or other.has_marks,
  }
}
