// How a Holding is saved, and how it's spelled in a bundle's id.
import server/store
import ./holding { Depth, Holding }

// Changing a `hashed_as` would change the ids of bundles that phones have yet to confirm.
pub table Receipt | depth: Depth | has_marks: Bool | hashed_as: Str {
  nothing         | :nothing     | false           | "nothing"
  notice          | :nothing     | true            | "notice"
  headline        | :headline    | false           | "headline"
  summary         | :summary     | false           | "summary"
  body            | :body        | false           | "body"
  marked_headline | :headline    | true            | "marks"
}

pub Receipt is store.Row { marked_headline as "marks" }

// A withdrawn post's summary and body are never sent again, so once a reader has its marks, their
// receipt doesn't say whether they have those too.
pub fn Receipt.new(holding: Holding) -> Receipt {
  match (holding.depth, holding.has_marks) {
    (:nothing, false) => :nothing
    (:headline, false) => :headline
    (:summary, false) => :summary
    (:body, false) => :body
    (:nothing, true) => :notice
    (_, true) => :marked_headline
  }
}

pub fn Receipt.holding(self) -> Holding { Holding(@depth, @has_marks) }

// The receipt of someone who has confirmed both of these.
pub fn Receipt.plus(self, other: Receipt) -> Receipt { Receipt(@holding().plus(other.holding())) }

// Whether confirming `other` would leave this receipt as it is.
pub fn Receipt.covers(self, other: Receipt) -> Bool {
  claim result == (self is :marked_headline or @holding().includes(other.holding()))

  @plus(other) == self
}

// A sum of receipts is the least one that covers both. This is proved, and needs no caller.
pub proof fn plus_adds_nothing_else(first: Receipt, second: Receipt, more: Receipt) {
  claim more.covers(first.plus(second)) == (more.covers(first) and more.covers(second))
}
