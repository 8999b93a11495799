// Loggers run on after their leg has ended. Those readings are set aside: they're kept, but don't
// count. That's worked out from the leg's end each time, and never stored, so it doesn't matter
// whether the reading or the end was recorded first.
import ./timeline { Instant, Reading }

// A stored reading, with the end of the leg that it was sent for.
pub data LegReading { reading: Reading, leg_end: Instant? }

// One that's exactly at the end counts, so both custodians may have one at a handover.
pub fn is_set_aside(at: Instant, leg_end: Instant?) -> Bool { leg_end is some(end) and at > end }

pub fn LegReading.counts(self) -> Bool {
  claim result == (@reading.at <= (@leg_end else @reading.at))

  not is_set_aside(@reading.at, @leg_end)
}

pub fn counted(stored: [LegReading]) -> List<Reading> {
  claim every one in stored {
    if one.counts() { result.has(one.reading) }
  }

  claim every reading in result {
    any one in stored { one.counts() and one.reading == reading }
  }

  stored.filter(one => one.counts()).map(one => one.reading)
}
