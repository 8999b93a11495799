// Converts between the times in requests and rows, and the whole seconds that exposure is counted
// in.
import error
import time { Timestamp }
import ./timeline { Instant }

// Takes a time that a caller says something happened, and drops any fraction of a second.
pub fn reported(field: Str, time: Timestamp) -> Instant {
  at = error.check_field(field, Instant.of(time.to_parts().0), "can't be before 1970")
  error.check_field(
    field,
    if at <= Clock.now().seconds() { at } else { none },
    "can't be in the future",
  )
}

// For a time that `reported` has accepted, such as one that's stored. It drops any fraction too.
pub fn of(time: Timestamp) -> Instant { time.to_parts().0 }

pub fn timestamp(at: Instant) -> Timestamp { Timestamp.of(Moment.from_seconds(at)) }
