// Turns a shipment's readings into a timeline, which says of each second whether it was safe, part
// of an excursion, or unknown. It knows nothing of custodians, so a handover can't affect it.
import json { Json }
import sql { Row }

// A time, in whole seconds since 1970, up to the end of the year 9999.
pub type Instant = Int where 0 <= it <= 253_402_300_799

pub type Degrees = Decimal(2)
pub type Celsius = Degrees where -273.15 <= it <= 1000

const ten_years = 10 * 366 * 86_400
pub type MaxGap = Int where 1 <= it <= ten_years
pub type Budget = Int where 0 <= it <= ten_years

pub data Limits is Json, Row {
  min_celsius: Celsius,
  max_celsius: Celsius,
  max_gap_seconds: MaxGap,
  budget_seconds: Budget,
} where min_celsius <= max_celsius, "min_celsius can't be above max_celsius"

// Both ends of the range are safe.
pub fn Limits.is_safe(self, celsius: Celsius) -> Bool { @min_celsius <= celsius <= @max_celsius }

pub data Reading { at: Instant, celsius: Celsius }

// The time to account for. Until the shipment is delivered, `end` is only the latest news of it.
pub data Period { start: Instant, end: Instant, is_delivered: Bool } where start <= end

pub type Condition = safe | excursion | unknown

// The seconds from `start` up to, but not including, `end`.
pub data Span { start: Instant, end: Instant, condition: Condition }

// ## The rule, for one second
// These only ask whether there's a reading of some kind, so order and repeats can't matter.

pub spec fn is_out_of_range(reading: Reading, limits: Limits) -> Bool {
  reading.celsius < limits.min_celsius or reading.celsius > limits.max_celsius
}

// The second lies between two readings that are close enough together. The start of the journey or
// its delivery may stand in for one of them.
pub spec fn is_monitored(readings: [Reading], max_gap: Int, period: Period, second: Int) -> Bool {
  (any a in readings {
    any b in readings { a.at <= second < b.at and b.at - a.at <= max_gap }
  })
    or (any b in readings { second < b.at and b.at - period.start <= max_gap })
    or (period.is_delivered
      and any a in readings { a.at <= second and period.end - a.at <= max_gap })
}

// No reading comes between this time and the second.
pub spec fn is_next_to(readings: [Reading], at: Int, second: Int) -> Bool {
  every other in readings {
    not (at < other.at <= second) and not (second < other.at < at)
  }
}

pub spec fn condition_at(
  readings: [Reading],
  limits: Limits,
  period: Period,
  second: Int,
) -> Condition {
  if not is_monitored(readings, limits.max_gap_seconds, period, second) { return :unknown }
  is_beside_breach = any reading in readings {
    is_out_of_range(reading, limits) and is_next_to(readings, reading.at, second)
  }

  if is_beside_breach { :excursion } else { :safe }
}

// The spans follow one another from the period's start to its end, and agree with the rule.
pub spec fn is_timeline(
  spans: [Span],
  readings: [Reading],
  limits: Limits,
  period: Period,
) -> Bool {
  spans.size > 0
    and spans[0].start == period.start
    and spans[spans.size - 1].end == period.end
    and is_unbroken(spans)
    and every span in spans { follows_rule(span, readings, limits, period) }
}

pub spec fn is_unbroken(spans: [Span]) -> Bool {
  (every span in spans { span.start <= span.end })
    and every i in 1..spans.size { spans[i - 1].end == spans[i].start }
}

pub spec fn follows_rule(span: Span, readings: [Reading], limits: Limits, period: Period) -> Bool {
  every second in span.start..span.end {
    condition_at(readings, limits, period, second) == span.condition
  }
}

// ## Working it out, a span at a time

// All the readings of one instant. It's out of range if any of them is.
data Point { at: Instant, is_out: Bool }

spec fn summarizes(points: [Point], readings: [Reading], limits: Limits) -> Bool {
  (every j in 0..points.size {
    every i in 0..j { points[i].at < points[j].at }
  })
    and (every reading in readings {
      any point in points {
        point.at == reading.at and (point.is_out or not is_out_of_range(reading, limits))
      }
    })
    and every point in points {
      any reading in readings {
        reading.at == point.at and is_out_of_range(reading, limits) == point.is_out
      }
    }
}

fn points_of(readings: [Reading], limits: Limits) -> List<Point> {
  claim summarizes(result, readings, limits)

  var in_order = copy readings
  in_order.sort_by_int(reading => reading.at)

  var points = List<Point>()
  for i, reading in in_order {
    invariant summarizes(points, in_order[..i], limits)

    is_out = not limits.is_safe(reading.celsius)
    if points.last() is some(last) and last.at == reading.at {
      points[points.size - 1] = Point { at: reading.at, is_out: is_out or last.is_out }
    } else {
      points.push(Point { at: reading.at, is_out })
    }
  }

  points
}

// Judges the time between two neighboring points. Where there's none on one side, the span runs to
// that end of the period. We can't tell when a limit was crossed, so we assume the worst.
fn span_between(before: Point?, after: Point?, period: Period, max_gap: MaxGap) -> Span {
  start = before?.at else period.start
  end = after?.at else period.end

  // In transit, the time since the last reading stays unknown until the next one arrives.
  has_witness = after is not none or (before is not none and period.is_delivered)
  is_out = (before?.is_out else false) or (after?.is_out else false)
  condition: Condition = if not has_witness or end - start > max_gap {
    :unknown
  } else if is_out {
    :excursion
  } else {
    :safe
  }

  Span { start, end, condition }
}

// Returns spans that cover the period, in order. Some may be empty.
pub fn spans_of(readings: [Reading], limits: Limits, period: Period) -> List<Span> {
  require readings.all(reading => period.start <= reading.at <= period.end)
  claim is_timeline(result, readings, limits, period)

  points = points_of(readings, limits)
  var spans = List<Span>()
  for i in 0..points.size + 1 {
    invariant if i > 0 {
      spans[0].start == period.start and spans[i - 1].end == (points.get(i - 1)?.at else period.end)
    }

    span = span_between(points.get(i - 1), points.get(i), period, limits.max_gap_seconds)
    prove every second in span.start..span.end {
      condition_at(readings, limits, period, second) == span.condition
    } by {
      span_is_right(points, readings, limits, period, i, second)
    }

    spans.push(span)
  }

  spans
}

proof fn span_is_right(
  points: [Point],
  readings: [Reading],
  limits: Limits,
  period: Period,
  i: Int,
  second: Int,
) {
  require summarizes(points, readings, limits), 0 <= i <= points.size
  require every reading in readings { period.start <= reading.at <= period.end }

  spec span = span_between(points.get(i - 1), points.get(i), period, limits.max_gap_seconds)

  require span.start <= second < span.end

  claim condition_at(readings, limits, period, second) == span.condition
}

// ## Spells

// None is empty, and each ends before the next begins, so one spell is never listed as two.
pub spec fn are_apart(spells: [Span]) -> Bool {
  (every spell in spells { spell.start < spell.end })
    and every i in 1..spells.size { spells[i - 1].end < spells[i].start }
}

pub spec fn has_second(spans: [Span], condition: Condition, second: Int) -> Bool {
  any span in spans {
    span.condition == condition and span.start <= second < span.end
  }
}

pub spec fn seconds_of(spans: [Span], condition: Condition) -> Int {
  spans.sum(span => if span.condition == condition { span.end - span.start } else { 0 })
}

pub spec fn overlap(span: Span, condition: Condition, start: Int, end: Int) -> Int {
  if span.condition == condition { max(min(span.end, end) - max(span.start, start), 0) } else { 0 }
}

// Keeps just the time from `start` to `end`, so the spans outside that become empty.
pub fn cut(spans: [Span], start: Instant, end: Instant) -> List<Span> {
  require start <= end
  proved require is_unbroken(spans)
  claim is_unbroken(result)
  claim every condition: Condition {
    every second: Int {
      has_second(result, condition, second)
        == (start <= second < end and has_second(spans, condition, second))
    }
  }

  claim every condition: Condition {
    seconds_of(result, condition) == spans.sum(span => overlap(span, condition, start, end))
  }

  spans.map(span => Span {
    ..span,
    start: span.start.clamp(start, end),
    end: span.end.clamp(start, end),
  })
}

// Returns each unbroken spell in one condition, in order.
pub fn spells(spans: [Span], condition: Condition) -> List<Span> {
  proved require is_unbroken(spans)
  claim are_apart(result) and every spell in result { spell.condition == condition }
  claim every second: Int {
    has_second(result, condition, second) == has_second(spans, condition, second)
  }

  claim result.sum(spell => spell.end - spell.start) == seconds_of(spans, condition)

  var found = List<Span>()
  for i, span in spans {
    invariant if found.size > 0 { i > 0 and found[found.size - 1].end <= spans[i - 1].end }

    if span.condition != condition or span.start == span.end { continue }
    if edit found.last() is some(last) and last.end == span.start {
      last.end = span.end
    } else {
      found.push(span)
    }
  }

  found
}

// There's only one way to list a set of seconds as spells.
pub proof fn seconds_fix_spells(a: [Span], b: [Span], condition: Condition) {
  require are_apart(a), every spell in a { spell.condition == condition }
  require are_apart(b), every spell in b { spell.condition == condition }
  require every second: Int {
    has_second(a, condition, second) == has_second(b, condition, second)
  }

  claim a == b

  if a.size > 0 {
    last_spell_is_latest(a)
    prove has_second(a, condition, a[a.size - 1].end - 1)
  }

  if b.size > 0 { prove has_second(b, condition, b[b.size - 1].end - 1) }

  if a.size > 0 and b.size > 0 {
    (x, y) = (a[a.size - 1], b[b.size - 1])
    prove not has_second(a, condition, x.start - 1) and not has_second(b, condition, y.start - 1)

    seconds_fix_spells(a[..a.size - 1], b[..b.size - 1], condition)
  }
}

proof fn last_spell_is_latest(spells: [Span]) {
  require are_apart(spells), spells.size > 0
  claim every i in 0..spells.size - 1 { spells[i].end < spells[spells.size - 1].start }

  if spells.size > 1 { last_spell_is_latest(spells[..spells.size - 1]) }
}
