// Loggers start early and run on. Readings from outside their leg are set aside: they're kept, but
// don't count. That's worked out from the leg's times whenever it's needed, and never stored, so it
// doesn't matter which was recorded first, or whether those times have been corrected.
import ./timeline { Instant, Reading }

pub data LegTimes { start: Instant, end: Instant? }

// A stored reading, with the id and the times of the leg that it was sent for.
pub data LegReading { reading: Reading, leg_id: Int, leg: LegTimes, is_voided: Bool }

// One that's exactly at either end counts, so both custodians may have one at a handover.
pub fn LegTimes.sets_aside(self, at: Instant) -> Bool {
  at < @start or (@end is some(end) and at > end)
}

pub fn LegReading.counts(self) -> Bool {
  claim result == (not @is_voided and @leg.start <= @reading.at <= (@leg.end else @reading.at))

  not @is_voided and not @leg.sets_aside(@reading.at)
}

// A voided reading bears on no figure, so it doesn't count here either.
pub fn LegReading.counts_as_set_aside(self) -> Bool {
  claim result == (not @is_voided and not @counts())

  not @is_voided and @leg.sets_aside(@reading.at)
}

pub fn counted(stored: [LegReading]) -> List<Reading> {
  claim every one in stored {
    if one.counts() { result.has(one.reading) }
  }

  claim every reading in result {
    any one in stored { one.counts() and one.reading == reading }
  }

  stored.filter(one => one.counts()).map(one => one.reading)
}
