// Adds up a shipment's timeline, shares it among the legs, and compares it with the budget.
part exposure_proofs, privacy, promises

import json { Json }
import sql { Row }
import ./extremes { Excursion }
import ./timeline {
  Budget, Condition, Instant, Limits, Period, Reading, Span, condition_at, is_monitored, is_next_to,
  is_out_of_range, is_timeline, overlap,
}

// When each custodian took the shipment. A leg ends as the next begins, and the last on delivery.
pub data Custody { leg_starts: List<Instant>, delivered_at: Instant? }
  where not leg_starts.is_empty()
    and leg_starts.is_sorted()
    and leg_starts[leg_starts.size - 1] <= (delivered_at else leg_starts[leg_starts.size - 1])

pub fn Custody.covers(self, readings: [Reading]) -> Bool {
  readings.all(reading => @leg_starts[0] <= reading.at <= (@delivered_at else reading.at))
}

pub data Totals is Json, Row { safe_seconds: Int, excursion_seconds: Int, unknown_seconds: Int }

pub type Verdict = within_budget | incomplete | over_budget
pub Verdict is Json, Row

// `shares` has the totals of each leg, in order.
pub data Exposure { verdict: Verdict, totals: Totals, shares: List<Totals>, until: Instant }

// In transit, the period ends at the latest handover or reading. It doesn't follow the clock, so
// that the figures only change when there's news.
pub fn period_of(readings: [Reading], custody: Custody) -> Period {
  claim result.start == custody.leg_starts[0]
    and result.is_delivered == (custody.delivered_at is not none)
  claim if custody.delivered_at is some(end) {
    result.end == end
  } else {
    spec last_start = custody.leg_starts[custody.leg_starts.size - 1]
    last_start <= result.end
      and (every reading in readings { reading.at <= result.end })
      and (result.end == last_start or any reading in readings { reading.at == result.end })
  }

  start = custody.leg_starts[0]
  if custody.delivered_at is some(end) { return Period { start, end, is_delivered: true } }

  var end = custody.leg_starts[custody.leg_starts.size - 1]
  for reading in readings { end = max(end, reading.at) }
  Period { start, end, is_delivered: false }
}

fn seconds_between(spans: [Span], condition: Condition, start: Instant, end: Instant) -> Int {
  proved require timeline.is_unbroken(spans)
  claim result == spans.sum(span => overlap(span, condition, start, end))

  var seconds = 0
  for i, span in spans {
    invariant 0 <= seconds <= if i == 0 { 0 } else { spans[i - 1].end - spans[0].start }

    if span.condition == condition {
      seconds += max(min(span.end, end) - max(span.start, start), 0)
    }
  }

  seconds
}

fn totals_between(spans: [Span], start: Instant, end: Instant) -> Totals {
  proved require timeline.is_unbroken(spans)

  Totals {
    safe_seconds: seconds_between(spans, :safe, start, end),
    excursion_seconds: seconds_between(spans, :excursion, start, end),
    unknown_seconds: seconds_between(spans, :unknown, start, end),
  }
}

// Any unknown time rules out "within budget", even if the budget could absorb all of it.
fn verdict_on(totals: Totals, budget: Budget, is_delivered: Bool) -> Verdict {
  if totals.excursion_seconds > budget { return :over_budget }
  if totals.unknown_seconds > 0 or not is_delivered { return :incomplete }
  :within_budget
}

pub fn assess(readings: [Reading], limits: Limits, custody: Custody) -> Exposure {
  require custody.covers(readings)
  claim never panics
  spec whole = period_of(readings, custody)
  spec starts = custody.leg_starts

  // The totals count the seconds of the whole journey, and each share counts those of its leg.
  claim result.until == whole.end
  claim counts_seconds(result.totals, readings, limits, whole, whole.start, whole.end)
  claim result.shares.size == starts.size
  claim every i in 0..starts.size {
    counts_seconds(
      result.shares[i],
      readings,
      limits,
      whole,
      starts[i],
      starts.get(i + 1) else whole.end,
    )
  }

  // The shares add up to the totals.
  claim result.shares.sum(share => share.excursion_seconds) == result.totals.excursion_seconds
  claim result.shares.sum(share => share.unknown_seconds) == result.totals.unknown_seconds
  claim result.shares.sum(share => share.safe_seconds) == result.totals.safe_seconds

  claim (result.verdict == :over_budget)
    == (result.totals.excursion_seconds > limits.budget_seconds)
  claim (result.verdict == :within_budget)
    == (custody.delivered_at is not none
      and result.totals.unknown_seconds == 0
      and result.totals.excursion_seconds <= limits.budget_seconds)

  period = period_of(readings, custody)
  spans = timeline.spans_of(readings, limits, period)
  totals = totals_between(spans, period.start, period.end)
  proof totals_are_right(spans, readings, limits, period, period.start, period.end)

  var shares = List<Totals>()
  for i, start in custody.leg_starts {
    invariant shares.size == i
    invariant every k in 0..i {
      counts_seconds(
        shares[k],
        readings,
        limits,
        period,
        starts[k],
        starts.get(k + 1) else period.end,
      )
    }

    invariant shares.sum(share => share.excursion_seconds) == seconds_in(
      :excursion,
      readings,
      limits,
      period,
      period.start,
      starts.get(i) else period.end,
    )
    invariant shares.sum(share => share.unknown_seconds)
      == seconds_in(:unknown, readings, limits, period, period.start, starts.get(i) else period.end)
    invariant shares.sum(share => share.safe_seconds)
      == seconds_in(:safe, readings, limits, period, period.start, starts.get(i) else period.end)

    end = custody.leg_starts.get(i + 1) else period.end
    proof totals_are_right(spans, readings, limits, period, start, end)
    proof seconds_add_up(readings, limits, period, period.start, start, end)
    shares.push(totals_between(spans, start, end))
  }

  verdict = verdict_on(totals, limits.budget_seconds, period.is_delivered)
  Exposure { verdict, totals, shares, until: period.end }
}

pub data Spells { excursions: List<Excursion>, gaps: List<Span> }

// Returns the start and the end of the leg at this position, or with none, of the whole period.
fn Custody.bounds(self, leg: Int?, period: Period) -> (Instant, Instant) {
  index = leg else return (period.start, period.end)
  (@leg_starts[index], @leg_starts.get(index + 1) else period.end)
}

// Lists the spells of one leg, or with none, of the whole journey. `shown` has those of the
// readings whose temperatures the caller may see.
pub fn spells_of(
  readings: [Reading],
  shown: [Reading],
  limits: Limits,
  custody: Custody,
  leg: Int?,
) -> Spells {
  require custody.covers(readings), 0 <= (leg else 0) < custody.leg_starts.size
  proved require every one in shown { readings.has(one) }
  spec whole = period_of(readings, custody)
  spec from = if leg is some(i) { custody.leg_starts[i] } else { whole.start }
  spec to = if leg is some(i) { custody.leg_starts.get(i + 1) else whole.end } else { whole.end }
  claim lists_seconds(
    result.excursions.map(one => one.span),
    :excursion,
    readings,
    limits,
    whole,
    from,
    to,
  )
  claim lists_seconds(result.gaps, :unknown, readings, limits, whole, from, to)

  // The excursions and the gaps add up to the leg's share, or to the totals.
  spec found = assess(readings, limits, custody)
  spec totals = if leg is some(i) { found.shares[i] } else { found.totals }
  claim result.excursions.sum(one => one.span.end - one.span.start) == totals.excursion_seconds
  claim result.gaps.sum(spell => spell.end - spell.start) == totals.unknown_seconds

  claim every one in result.excursions { extremes.has_extremes(one, readings, shown, limits) }

  // No temperature is given away or made up.
  claim every one in result.excursions {
    every celsius in [one.lowest, one.highest] {
      celsius is none or any reading in shown {
        some(reading.celsius) == celsius
          and readings.has(reading)
          and is_out_of_range(reading, limits)
      }
    }
  }

  period = period_of(readings, custody)
  (start, end) = custody.bounds(leg, period)
  spans = timeline.spans_of(readings, limits, period)
  within = timeline.cut(spans, start, end)
  proof spans_list_seconds(spans, readings, limits, period)
  proof totals_are_right(spans, readings, limits, period, start, end)
  Spells {
    excursions: extremes.measure(timeline.spells(within, :excursion), readings, shown, limits),
    gaps: timeline.spells(within, :unknown),
  }
}
