// What the totals mean, and what follows from that.
part of exposure

spec fn seconds_in(
  condition: Condition,
  readings: [Reading],
  limits: Limits,
  period: Period,
  start: Int,
  end: Int,
) -> Int {
  range_list(start, end)
    .count(second => condition_at(readings, limits, period, second) == condition)
}

spec fn counts_seconds(
  totals: Totals,
  readings: [Reading],
  limits: Limits,
  period: Period,
  start: Int,
  end: Int,
) -> Bool {
  totals.safe_seconds == seconds_in(:safe, readings, limits, period, start, end)
    and totals.excursion_seconds == seconds_in(:excursion, readings, limits, period, start, end)
    and totals.unknown_seconds == seconds_in(:unknown, readings, limits, period, start, end)
}

// The spells are in order, and hold just the seconds from `start` to `end` that are in this
// condition.
spec fn lists_seconds(
  spells: [Span],
  condition: Condition,
  readings: [Reading],
  limits: Limits,
  period: Period,
  start: Int,
  end: Int,
) -> Bool {
  timeline.are_apart(spells)
    and (every spell in spells { spell.condition == condition })
    and every second: Int {
      timeline.has_second(spells, condition, second)
        == (start <= second < end and condition_at(readings, limits, period, second) == condition)
    }
}

proof fn seconds_add_up(
  readings: [Reading],
  limits: Limits,
  period: Period,
  start: Int,
  middle: Int,
  end: Int,
) {
  require start <= middle <= end
  claim every condition: Condition {
    seconds_in(condition, readings, limits, period, start, end)
      == seconds_in(condition, readings, limits, period, start, middle)
        + seconds_in(condition, readings, limits, period, middle, end)
  }
}

proof fn steady_seconds(
  condition: Condition,
  actual: Condition,
  readings: [Reading],
  limits: Limits,
  period: Period,
  start: Int,
  end: Int,
) {
  require start <= end,
    every second in start..end { condition_at(readings, limits, period, second) == actual }
  claim seconds_in(condition, readings, limits, period, start, end)
    == if condition == actual { end - start } else { 0 }
}

// The first `n` spans account for the seconds up to where they end.
proof fn spans_count_seconds(
  condition: Condition,
  spans: [Span],
  n: Int,
  readings: [Reading],
  limits: Limits,
  period: Period,
  start: Int,
  end: Int,
) {
  require is_timeline(spans, readings, limits, period),
    0 <= n <= spans.size,
    period.start <= start <= end

  spec reached = if n == 0 { period.start } else { spans[n - 1].end }
  claim spans[..n].sum(span => overlap(span, condition, start, end))
    == seconds_in(condition, readings, limits, period, start, min(max(reached, start), end))

  if n > 0 {
    spans_count_seconds(condition, spans, n - 1, readings, limits, period, start, end)
    span = spans[n - 1]
    from = min(max(span.start, start), end)
    to = min(max(span.end, start), end)
    seconds_add_up(readings, limits, period, start, from, to)
  }
}

proof fn totals_are_right(
  spans: [Span],
  readings: [Reading],
  limits: Limits,
  period: Period,
  start: Int,
  end: Int,
) {
  require is_timeline(spans, readings, limits, period), period.start <= start <= end <= period.end
  claim every condition: Condition {
    spans.sum(span => overlap(span, condition, start, end))
      == seconds_in(condition, readings, limits, period, start, end)
  } by {
    spans_count_seconds(condition, spans, spans.size, readings, limits, period, start, end)
  }
}

// The first `n` spans hold each second up to where they end, and no other.
proof fn spans_hold_seconds(spans: [Span], n: Int) {
  require timeline.is_unbroken(spans), 1 <= n <= spans.size
  claim every span in spans[..n] {
    spans[0].start <= span.start and span.end <= spans[n - 1].end
  }

  claim every second in spans[0].start..spans[n - 1].end {
    any span in spans[..n] { span.start <= second < span.end }
  }

  if n > 1 { spans_hold_seconds(spans, n - 1) }
}

proof fn spans_list_seconds(spans: [Span], readings: [Reading], limits: Limits, period: Period) {
  require is_timeline(spans, readings, limits, period)
  claim every condition: Condition {
    every second: Int {
      timeline.has_second(spans, condition, second)
        == (period.start <= second < period.end
          and condition_at(readings, limits, period, second) == condition)
    }
  }

  claim every condition: Condition {
    timeline.seconds_of(spans, condition)
      == seconds_in(condition, readings, limits, period, period.start, period.end)
  }

  spans_hold_seconds(spans, spans.size)
  totals_are_right(spans, readings, limits, period, period.start, period.end)
}
