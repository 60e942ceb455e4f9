// When something happened in the tunnel.
import time

// The offset is kept so that a report shows the time as the engineer's clock did. Compare by `at`.
pub type LogTime { pub readonly at: Moment, offset: time.Offset }

pub fn LogTime.parse(text: Str) -> LogTime? {
  (timestamp, offset) = time.Timestamp.parse_zoned(text) catch _ { return none }
  LogTime { at: timestamp.moment(), offset }
}

pub LogTime is Shown {
  fn text(self) -> Text { time.Timestamp.of(@at).format_with_offset(@offset) }
}

// Without an offset, the hour that repeats each November would put readings out of order.
pub const expected = "must be a time with its offset, such as 2025-03-03T08:15:00-05:00"

pub LogTime is FromText {
  misfit = expected
  fn read(text: Str) -> LogTime? { LogTime.parse(text) }
}
