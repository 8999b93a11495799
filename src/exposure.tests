import ./timeline { Celsius }

const chilled = Limits { min_celsius: 2, max_celsius: 8, max_gap_seconds: 10, budget_seconds: 20 }

fn assessed(
  readings: [(Instant, Celsius)],
  leg_starts: List<Instant>,
  delivered_at: Instant?,
) -> Exposure {
  assess(readings.map(((at, celsius)) => Reading { at, celsius }), chilled, Custody {
    leg_starts,
    delivered_at,
  })
}

fn totals(safe: Int, excursion: Int, unknown: Int) -> Totals {
  Totals { safe_seconds: safe, excursion_seconds: excursion, unknown_seconds: unknown }
}

test "an excursion goes on through a handover, and each custodian has their part" {
  exposure = assessed([(0, 5), (10, 9), (20, 9), (30, 5), (40, 5)], [0, 14], 40)
  expect exposure.totals == totals(10, 30, 0) and exposure.verdict == :over_budget
  expect exposure.shares == [totals(0, 14, 0), totals(10, 16, 0)]
}

test "a gap that spans a handover is still a gap" {
  exposure = assessed([(0, 5), (16, 5)], [0, 8], 16)
  expect exposure.shares == [totals(0, 0, 8), totals(0, 0, 8)]
}

test "the whole budget may be spent, but not a second more" {
  expect assessed([(0, 9), (10, 9), (20, 9)], [0], 20).verdict == :within_budget
  expect assessed([(0, 9), (10, 9), (20, 9)], [0], 21).verdict == :over_budget
}

test "a gap that would fit in the budget still leaves the shipment incomplete" {
  expect assessed([(0, 5), (11, 5)], [0], 11).verdict == :incomplete
}

test "a shipment in transit can be over budget, but not yet within it" {
  expect assessed([(0, 5), (10, 5)], [0], none).verdict == :incomplete
  expect assessed([(0, 9), (10, 9), (20, 9), (30, 9)], [0], none).verdict == :over_budget
}

// ## A plain model, which follows README.md one second at a time

// These are small, so that readings often share an instant or sit at a limit.
type Tick = Int where 0 <= it <= 40
type Heat = too_cold | coldest | warmest | too_warm

fn modeled_second(readings: [(Tick, Heat)], second: Int, delivered_at: Int?) -> Condition {
  times = readings.map(reading => Int(reading.0))
  before = times.filter(at => at <= second).max()
  after = times.filter(at => at > second).min()
  if before is none and after is none { return :unknown }
  until = after else delivered_at else return :unknown
  if until - (before else 0) > 10 { return :unknown }

  is_out = readings.any(((at, heat)) => {
    (some(Int(at)) == before or some(Int(at)) == after) and heat is :too_cold | :too_warm
  })

  if is_out { :excursion } else { :safe }
}

fn modeled_totals(seconds: [Condition]) -> Totals {
  totals(
    seconds.count(c => c == :safe),
    seconds.count(c => c == :excursion),
    seconds.count(c => c == :unknown),
  )
}

test "the exposure agrees with the model" (
  readings: List<(Tick, Heat)>,
  handover: Tick,
  is_delivered: Bool,
) {
  delivered_at: Instant? = if is_delivered { 40 } else { none }
  end: Int = delivered_at else max(handover, readings.map(reading => reading.0).max() else 0)
  seconds = List.filled_by(
    end,
    second => modeled_second(readings, second, if is_delivered { 40 } else { none }),
  )

  var measured = List<(Instant, Celsius)>()
  for (at, heat) in readings {
    measured.push(
      (
        at,
        match heat {
          :too_cold => 1.99
          :coldest => 2
          :warmest => 8
          :too_warm => 8.01
        },
      )
    )
  }

  exposure = assessed(measured, [0, handover], delivered_at)
  expect exposure.totals == modeled_totals(seconds)
  expect exposure.shares
    == [modeled_totals(seconds[..handover]), modeled_totals(seconds[handover..])]
  expect assessed(measured.reversed() + measured, [0, handover], delivered_at) == exposure
}
