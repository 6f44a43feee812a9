// The times that the posts have lived through, so that setting the clock back revives none that has
// expired. Keeping just the latest time wouldn't do: once a fast clock was corrected, new warnings
// would expire unread.
import server/store

data Reading { time: Moment, post_count: Size }

// It has one reading, and one more each time that the clock was set back and has yet to catch up.
pub type Timeline { readings: List<Reading> = [] }
pub Timeline is store.Row, Equal

pub fn Timeline.new() -> Timeline { Timeline {} }

// Whether the clock has shown this time, or a later one, since that post was made.
pub fn Timeline.has_reached(self, post_id: Int, time: Moment) -> Bool {
  @readings.any(reading => post_id <= reading.post_count and time <= reading.time)
}

pub fn Timeline.record(edit self, now: Moment, post_count: Size) {
  claim every post_id: Int {
    every time: Moment {
      @has_reached(post_id, time)
        == ((old self).has_reached(post_id, time) or (post_id <= post_count and time <= now))
    }
  }

  claim @has_all_of(old self)

  @readings.retain(reading => reading.time > now or reading.post_count > post_count)
  @readings.push(Reading { time: now, post_count })
}

pub fn Timeline.has_all_of(self, before: Timeline) -> Bool {
  before.readings.all(reading => @has_reached(reading.post_count, reading.time))
}

test "a clock that runs forward leaves one reading" {
  var timeline = Timeline()
  for hour in 0..100 { timeline.record(Moment.epoch() + 1h * hour, hour / 2) }
  expect timeline.readings.size == 1
}
