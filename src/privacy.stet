// What a custodian can learn of other custodians' readings from their own leg's totals and
// timeline.
part of exposure

// A time is near a leg if it's during it, or if it's within the longest gap of one end of it and no
// reading is closer to that end.
spec fn is_near(readings: [Reading], at: Int, start: Int, end: Int, max_gap: Int) -> Bool {
  start - max_gap <= at <= end + max_gap
    and every other in readings { not (at < other.at <= start) and not (end <= other.at < at) }
}

// For each of a's readings near the leg, b has one of the same time, which is out of range if a's
// is.
spec fn is_echoed(a: [Reading], b: [Reading], limits: Limits, start: Int, end: Int) -> Bool {
  every reading in a {
    if is_near(a, reading.at, start, end, limits.max_gap_seconds) {
      any echo in b {
        echo.at == reading.at
          and (is_out_of_range(echo, limits) or not is_out_of_range(reading, limits))
      }
    }
  }
}

// A leg's totals depend only on when the readings near it were taken, and on whether each was in
// range. So they give away no temperature, no count, and nothing of any other reading.
pub proof fn a_share_only_tells_of_its_neighbors(
  a: [Reading],
  b: [Reading],
  limits: Limits,
  custody: Custody,
  leg: Int,
) {
  require custody.covers(a), custody.covers(b), 0 <= leg < custody.leg_starts.size

  // A leg that's still open has every reading from its start on.
  spec start = custody.leg_starts[leg]
  spec end = custody.leg_starts.get(leg + 1) else custody.delivered_at else Int.max_value()

  require is_echoed(a, b, limits, start, end), is_echoed(b, a, limits, start, end)

  claim assess(a, limits, custody).shares[leg] == assess(b, limits, custody).shares[leg]

  (first, second) = (period_of(a, custody), period_of(b, custody))
  until = custody.leg_starts.get(leg + 1) else first.end
  prove until == (custody.leg_starts.get(leg + 1) else second.end)
  prove every at in start..until {
    condition_at(a, limits, first, at) == condition_at(b, limits, second, at)
  } by {
    echo_keeps_condition(a, b, limits, first, second, start, end, at)
    echo_keeps_condition(b, a, limits, second, first, start, end, at)
  }

  prove every condition: Condition {
    seconds_in(condition, a, limits, first, start, until)
      == seconds_in(condition, b, limits, second, start, until)
  }
}

// A leg's timeline tells no more than that, beyond the temperatures of the readings in `own`.
pub proof fn a_timeline_only_tells_of_its_neighbors(
  a: [Reading],
  b: [Reading],
  own: [Reading],
  limits: Limits,
  custody: Custody,
  leg: Int,
) {
  require custody.covers(a), custody.covers(b), 0 <= leg < custody.leg_starts.size
  require every reading in own { a.has(reading) and b.has(reading) }

  spec start = custody.leg_starts[leg]
  spec end = custody.leg_starts.get(leg + 1) else custody.delivered_at else Int.max_value()

  require is_echoed(a, b, limits, start, end), is_echoed(b, a, limits, start, end)

  claim spells_of(a, own, limits, custody, leg) == spells_of(b, own, limits, custody, leg)

  (first, second) = (period_of(a, custody), period_of(b, custody))
  until = custody.leg_starts.get(leg + 1) else first.end
  prove until == (custody.leg_starts.get(leg + 1) else second.end)
  prove every at in start..until {
    condition_at(a, limits, first, at) == condition_at(b, limits, second, at)
  } by {
    echo_keeps_condition(a, b, limits, first, second, start, end, at)
    echo_keeps_condition(b, a, limits, second, first, start, end, at)
  }

  (by_a, by_b) = (spells_of(a, own, limits, custody, leg), spells_of(b, own, limits, custody, leg))
  timeline.seconds_fix_spells(by_a.gaps, by_b.gaps, :unknown)
  timeline.seconds_fix_spells(
    by_a.excursions.map(one => one.span),
    by_b.excursions.map(one => one.span),
    :excursion,
  )

  prove every at in start..until {
    every reading in own {
      if condition_at(a, limits, first, at) == :excursion {
        is_next_to(a, reading.at, at) == is_next_to(b, reading.at, at)
      }
    }
  } by {
    echo_keeps_neighbor(a, b, limits, first, start, end, at, reading)
    echo_keeps_neighbor(b, a, limits, second, start, end, at, reading)
  }

  prove every i in 0..by_a.excursions.size { by_a.excursions[i] == by_b.excursions[i] } by {
    span = by_a.excursions[i].span

    prove every reading in own {
      extremes.is_cause(reading, span, a, limits) == extremes.is_cause(reading, span, b, limits)
    }
  }
}

// If a reading is beside a monitored second of the leg among a's readings, then it is among b's.
proof fn echo_keeps_neighbor(
  a: [Reading],
  b: [Reading],
  limits: Limits,
  period: Period,
  start: Int,
  end: Int,
  second: Int,
  reading: Reading,
) {
  require is_echoed(a, b, limits, start, end), is_echoed(b, a, limits, start, end)
  require start <= second < end, period.start <= second < period.end, a.has(reading)
  require every one in a { period.start <= one.at <= period.end }
  claim if is_monitored(a, limits.max_gap_seconds, period, second)
      and is_next_to(a, reading.at, second) {
    is_next_to(b, reading.at, second)
  }

  has_neighbors(b, second)
}

// If a second of the leg is monitored, or in an excursion, by a's readings, then it is by b's.
proof fn echo_keeps_condition(
  a: [Reading],
  b: [Reading],
  limits: Limits,
  period: Period,
  other: Period,
  start: Int,
  end: Int,
  second: Int,
) {
  require is_echoed(a, b, limits, start, end), is_echoed(b, a, limits, start, end)
  require start <= second < end, period.start <= second < period.end
  require every reading in a { period.start <= reading.at <= period.end }
  require other.start == period.start, other.is_delivered == period.is_delivered
  require if period.is_delivered { other.end == period.end }
  claim if is_monitored(a, limits.max_gap_seconds, period, second) {
    is_monitored(b, limits.max_gap_seconds, other, second)
  }

  claim if condition_at(a, limits, period, second) == :excursion {
    condition_at(b, limits, other, second) == :excursion
  }

  has_neighbors(a, second)
  has_neighbors(b, second)
}

// Of the readings on each side of a second, one is the nearest.
proof fn has_neighbors(readings: [Reading], second: Int) {
  claim if (any reading in readings { reading.at <= second }) {
    any nearest in readings {
      nearest.at <= second and is_next_to(readings, nearest.at, second)
    }
  }

  claim if (any reading in readings { reading.at > second }) {
    any nearest in readings {
      nearest.at > second and is_next_to(readings, nearest.at, second)
    }
  }

  if readings.size > 0 { has_neighbors(readings[..readings.size - 1], second) }
}
