// Reads the times that a log is stamped with.
import time

// A Moment has only microseconds, and no leap seconds, so several stamps can share one. `nanos` is
// how long after the moment this one is, which keeps them in order.
pub data Stamp { moment: Moment, nanos: i32 }

pub fn parse(text: Str) -> Stamp? {
  timestamp = time.Timestamp.parse(text) catch _ { return none }
  (seconds, nanos) = timestamp.to_parts()

  // The library takes a leap second for the second after it, which would mix up their events.
  if text[17..19] == "60" {
    return Stamp { moment: Moment.from_seconds(seconds) - 1us, nanos: i32(1000 + nanos) }
  }

  Stamp { moment: timestamp.moment(), nanos: i32(nanos % 1000) }
}
