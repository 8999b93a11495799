// Says how hot or cold each excursion was.
import ./timeline { Celsius, Instant, Limits, Reading, Span, is_next_to, is_out_of_range }

pub data Excursion { span: Span, lowest: Celsius?, highest: Celsius? }

// The reading is out of range, and beside some second of the span.
pub spec fn is_cause(reading: Reading, span: Span, readings: [Reading], limits: Limits) -> Bool {
  is_out_of_range(reading, limits)
    and any second in span.start..span.end { is_next_to(readings, reading.at, second) }
}

// Each temperature is that of a cause which may be shown, and no other such cause is more extreme.
// So they're none just if there's no such cause.
pub spec fn has_extremes(
  excursion: Excursion,
  readings: [Reading],
  shown: [Reading],
  limits: Limits,
) -> Bool {
  (if excursion.lowest is some(lowest) {
    any one in shown {
      one.celsius == lowest and is_cause(one, excursion.span, readings, limits)
    }
  })
    and (if excursion.highest is some(highest) {
      any one in shown {
        one.celsius == highest and is_cause(one, excursion.span, readings, limits)
      }
    })
    and every one in shown {
      if is_cause(one, excursion.span, readings, limits) {
        excursion.lowest is some(lowest)
          and excursion.highest is some(highest)
          and lowest <= one.celsius <= highest
      }
    }
}

// Widens a span to the nearest reading at or beyond each end, since that one is beside it too.
fn reach(span: Span, times: [Instant]) -> (Instant, Instant) {
  proved require times.is_sorted(), span.start < span.end
  claim result.0 <= span.start and span.end <= result.1
  claim every at in times {
    (result.0 <= at <= result.1) == every other in times {
      not (at < other <= span.start) and not (span.end <= other < at)
    }
  }

  before = times.get(times.partition_point(at => at <= span.start) - 1)
  after = times.get(times.partition_point(at => at < span.end))
  (before else span.start, after else span.end)
}

// Both ends are included.
fn temperatures_between(in_order: [Reading], from: Instant, to: Instant) -> List<Celsius> {
  proved require from <= to
  proved require every j in 0..in_order.size {
    every i in 0..j { in_order[i].at <= in_order[j].at }
  }

  claim every celsius in result {
    any one in in_order { one.celsius == celsius and from <= one.at <= to }
  }

  claim every one in in_order {
    if from <= one.at <= to { result.has(one.celsius) }
  }

  first = in_order.partition_point(reading => reading.at < from)
  end = in_order.partition_point(reading => reading.at <= to)
  in_order[first..end].map(reading => reading.celsius)
}

proof fn beside_a_span(readings: [Reading], span: Span, at: Int) {
  require span.start < span.end
  claim (any second in span.start..span.end { is_next_to(readings, at, second) })
    == every other in readings {
      not (at < other.at <= span.start) and not (span.end <= other.at < at)
    }
}

// Gives each spell the extremes of the out-of-range readings that make it an excursion. It
// leaves out any that aren't among `shown`, so there may be none.
pub fn measure(
  spells: [Span],
  readings: [Reading],
  shown: [Reading],
  limits: Limits,
) -> List<Excursion> {
  proved require every span in spells { span.start < span.end }
  proved require every one in shown { readings.has(one) }
  claim result.map(one => one.span) == spells
  claim result.sum(one => one.span.end - one.span.start)
    == spells.sum(span => span.end - span.start)
  claim every one in result { has_extremes(one, readings, shown, limits) }

  var times = readings.map(reading => reading.at)
  times.sort()
  var breaches = shown.filter(reading => not limits.is_safe(reading.celsius))
  breaches.sort_by_int(reading => reading.at)

  var measured = List<Excursion>()
  for i, span in spells {
    invariant measured.map(one => one.span) == spells[..i]
    invariant measured.sum(one => one.span.end - one.span.start)
      == spells[..i].sum(one => one.end - one.start)

    (from, to) = reach(span, times)
    prove every one in shown {
      is_cause(one, span, readings, limits)
        == (is_out_of_range(one, limits) and from <= one.at <= to)
    } by {
      beside_a_span(readings, span, one.at)
    }

    temperatures = temperatures_between(breaches, from, to)
    excursion = Excursion { span, lowest: temperatures.min(), highest: temperatures.max() }
    prove has_extremes(excursion, readings, shown, limits)
    measured.push(excursion)
  }

  measured
}
