// Adds up a shipment's timeline, shares it among the legs, and compares it with the budget.
import json { Json }
import sql { Row }
import ./timeline { Budget, Condition, Instant, Limits, Period, Reading, Span }

// When each custodian took the shipment. A leg ends as the next begins, and the last on delivery.
pub data Custody { leg_starts: List<Instant>, delivered_at: Instant? }
  where not leg_starts.is_empty() and leg_starts.is_sorted()

pub data Totals is Json, Row { safe_seconds: Int, excursion_seconds: Int, unknown_seconds: Int }

pub type Verdict = within_budget | incomplete | over_budget
pub Verdict is Json, Row

// `shares` has the totals of each leg, in order.
pub data Exposure { verdict: Verdict, totals: Totals, shares: List<Totals>, until: Instant }

// In transit, the period ends at the latest handover or reading. It doesn't follow the clock, so
// that the figures only change when there's news.
pub fn period_of(readings: [Reading], custody: Custody) -> Period {
  start = custody.leg_starts[0]
  if custody.delivered_at is some(end) { return Period { start, end, is_delivered: true } }

  var end = custody.leg_starts[custody.leg_starts.size - 1]
  for reading in readings { end = max(end, reading.at) }
  Period { start, end, is_delivered: false }
}

fn seconds_between(spans: [Span], condition: Condition, start: Instant, end: Instant) -> Int {
  var seconds = 0
  for span in spans {
    if span.condition == condition and span.start < end and start < span.end {
      seconds += min(span.end, end) - max(span.start, start)
    }
  }

  seconds
}

fn totals_between(spans: [Span], start: Instant, end: Instant) -> Totals {
  Totals {
    safe_seconds: seconds_between(spans, :safe, start, end),
    excursion_seconds: seconds_between(spans, :excursion, start, end),
    unknown_seconds: seconds_between(spans, :unknown, start, end),
  }
}

// Any unknown time rules out "within budget", even if the budget could absorb all of it.
fn verdict_on(totals: Totals, budget: Budget, is_delivered: Bool) -> Verdict {
  if totals.excursion_seconds > budget { return :over_budget }
  if totals.unknown_seconds > 0 or not is_delivered { return :incomplete }
  :within_budget
}

pub fn assess(readings: [Reading], limits: Limits, custody: Custody) -> Exposure {
  period = period_of(readings, custody)
  spans = timeline.spans_of(readings, limits, period)
  totals = totals_between(spans, period.start, period.end)

  var shares = List<Totals>()
  for i, start in custody.leg_starts {
    shares.push(totals_between(spans, start, custody.leg_starts.get(i + 1) else period.end))
  }

  verdict = verdict_on(totals, limits.budget_seconds, period.is_delivered)
  Exposure { verdict, totals, shares, until: period.end }
}
