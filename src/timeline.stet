// Turns a shipment's readings into a timeline, which says of each second whether it was safe, part
// of an excursion, or unknown. It knows nothing of custodians, so a handover can't affect it.
import json { Json }
import sql { Row }

// A time, in whole seconds since 1970. The range is that of RFC 3339, years 0 to 9999.
pub type Instant = Int where -62_167_219_200 <= it <= 253_402_300_799

pub type Degrees = Decimal(2)
pub type Celsius = Degrees where -273.15 <= it <= 1000

const ten_years = 10 * 366 * 86_400
pub type Gap = Int where 1 <= it <= ten_years
pub type Budget = Int where 0 <= it <= ten_years

pub data Limits is Json, Row {
  min_celsius: Celsius,
  max_celsius: Celsius,
  max_gap_seconds: Gap,
  budget_seconds: Budget,
} where min_celsius <= max_celsius, "min_celsius can't be above max_celsius"

// Both ends of the range are safe.
pub fn Limits.is_safe(self, celsius: Celsius) -> Bool { @min_celsius <= celsius <= @max_celsius }

pub data Reading { at: Instant, celsius: Celsius }

// The time to account for. Until the shipment is delivered, `end` is only the latest news of it.
pub data Period { start: Instant, end: Instant, is_delivered: Bool } where start <= end

pub type Condition = safe | excursion | unknown

// The seconds from `start` up to, but not including, `end`.
pub data Span { start: Instant, end: Instant, condition: Condition }

// All the readings of one instant. It's out of range if any of them is.
data Point { at: Instant, is_out: Bool }

fn points_of(readings: [Reading], limits: Limits) -> List<Point> {
  var in_order = copy readings
  in_order.sort_by_int(reading => reading.at)

  var points = List<Point>()
  for reading in in_order {
    is_out = not limits.is_safe(reading.celsius)
    if points.last() is some(last) and last.at == reading.at {
      points[points.size - 1] = Point { at: reading.at, is_out: is_out or last.is_out }
    } else {
      points.push(Point { at: reading.at, is_out })
    }
  }

  points
}

// Judges the time between two neighboring points. Where there's none on one side, the span runs to
// that end of the period. We can't tell when a limit was crossed, so we assume the worst.
fn span_between(before: Point?, after: Point?, period: Period, max_gap: Gap) -> Span {
  start = before?.at else period.start
  end = after?.at else period.end

  // In transit, the time since the last reading stays unknown until the next one arrives.
  has_witness = after is not none or (before is not none and period.is_delivered)
  is_out = (before?.is_out else false) or (after?.is_out else false)
  condition: Condition = if not has_witness or end - start > max_gap {
    :unknown
  } else if is_out {
    :excursion
  } else {
    :safe
  }

  Span { start, end, condition }
}

// Returns spans that cover the period, in order. Some may be empty.
pub fn spans_of(readings: [Reading], limits: Limits, period: Period) -> List<Span> {
  require readings.all(reading => period.start <= reading.at <= period.end)

  points = points_of(readings, limits)
  List.filled_by(points.size + 1, i => {
    span_between(points.get(i - 1), points.get(i), period, limits.max_gap_seconds)
  })
}

// Returns each unbroken spell in one condition, in order.
pub fn spells(spans: [Span], condition: Condition) -> List<Span> {
  var found = List<Span>()
  for span in spans {
    if span.condition != condition or span.start == span.end { continue }
    if edit found.last() is some(last) and last.end == span.start {
      last.end = span.end
    } else {
      found.push(span)
    }
  }

  found
}
