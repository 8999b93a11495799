// Converts between the times in requests and rows, and the whole seconds that exposure is counted
// in.
import error
import time { Timestamp }
import ./timeline { Instant }

// Takes a time that a caller says something happened, and drops any fraction of a second.
pub fn reported(field: Str, time: Timestamp) -> Instant {
  at = of(time)
  error.check_field(
    field,
    if at <= Clock.now().seconds() { at } else { none },
    "can't be in the future",
  )
}

pub fn of(time: Timestamp) -> Instant { time.to_parts().0 }

pub fn timestamp(at: Instant) -> Timestamp { Timestamp.of(Moment.from_seconds(at)) }
