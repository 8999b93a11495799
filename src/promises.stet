// What users can rely on, proved of `assess` for all readings that count, limits and custody.
part of exposure

// Two lists have the same readings if they differ only in order and repeats.
pub proof fn order_and_repeats_are_ignored(
  a: [Reading],
  b: [Reading],
  limits: Limits,
  custody: Custody,
) {
  require custody.covers(a)
  require every reading in a { b.has(reading) }
  require every reading in b { a.has(reading) }
  claim assess(a, limits, custody) == assess(b, limits, custody)

  period = period_of(a, custody)
  prove period == period_of(b, custody)
  prove every second: Int {
    condition_at(a, limits, period, second) == condition_at(b, limits, period, second)
  }

  prove every condition: Condition {
    every start: Int {
      every end: Int {
        seconds_in(condition, a, limits, period, start, end)
          == seconds_in(condition, b, limits, period, start, end)
      }
    }
  }
}

// However many handovers there are, and whenever they fall, the excursion total is the same. So a
// handover can only change it by setting readings aside.
pub proof fn handovers_keep_the_total(readings: [Reading], limits: Limits, a: Custody, b: Custody) {
  require a.covers(readings), a.leg_starts[0] == b.leg_starts[0], a.delivered_at == b.delivered_at
  claim assess(readings, limits, a).totals.excursion_seconds
    == assess(readings, limits, b).totals.excursion_seconds
  claim assess(readings, limits, a).verdict == assess(readings, limits, b).verdict

  (first, second) = (period_of(readings, a), period_of(readings, b))
  if a.delivered_at is none {
    if first.end <= second.end {
      waiting_adds_no_excursion(readings, limits, first, second)
    } else {
      waiting_adds_no_excursion(readings, limits, second, first)
    }
  }
}

proof fn waiting_adds_no_excursion(
  readings: [Reading],
  limits: Limits,
  shorter: Period,
  longer: Period,
) {
  require shorter.start == longer.start,
    shorter.end <= longer.end,
    not shorter.is_delivered,
    not longer.is_delivered
  require every reading in readings { reading.at <= shorter.end }
  claim seconds_in(:excursion, readings, limits, shorter, shorter.start, shorter.end)
    == seconds_in(:excursion, readings, limits, longer, longer.start, longer.end)

  steady_seconds(:excursion, :unknown, readings, limits, longer, shorter.end, longer.end)
}

// If any stretch of the journey is longer than the acceptable gap and has no reading inside it, the
// shipment isn't within budget.
pub proof fn silence_is_never_safe(
  readings: [Reading],
  limits: Limits,
  custody: Custody,
  from: Instant,
  to: Instant,
) {
  require custody.covers(readings),
    custody.leg_starts[0] <= from,
    to <= (custody.delivered_at else to),
    to - from > limits.max_gap_seconds
  require every reading in readings { reading.at <= from or reading.at >= to }
  claim assess(readings, limits, custody).verdict != :within_budget

  if custody.delivered_at is not none {
    period = period_of(readings, custody)
    one_second_counts(readings, limits, period, from)
  }
}

// A reading that's out of range always costs something, so it can't be hidden by others.
pub proof fn no_breach_is_free(
  readings: [Reading],
  limits: Limits,
  custody: Custody,
  breach: Reading,
) {
  require custody.covers(readings),
    readings.has(breach),
    breach.celsius < limits.min_celsius or breach.celsius > limits.max_celsius
  require custody.delivered_at is some(end) and custody.leg_starts[0] < end

  spec totals = assess(readings, limits, custody).totals
  claim totals.excursion_seconds > 0 or totals.unknown_seconds > 0

  period = period_of(readings, custody)
  second = min(breach.at, period.end - 1)
  one_second_counts(readings, limits, period, second)
}

proof fn one_second_counts(readings: [Reading], limits: Limits, period: Period, second: Int) {
  require period.start <= second < period.end
  claim seconds_in(
    condition_at(readings, limits, period, second),
    readings,
    limits,
    period,
    period.start,
    period.end,
  ) > 0

  prove range_list(period.start, period.end)[second - period.start] == second
}
