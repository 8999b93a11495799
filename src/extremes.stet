// Says how hot or cold each excursion was.
import ./timeline { Celsius, Instant, Limits, Reading, Span }

pub data Excursion { span: Span, lowest: Celsius?, highest: Celsius? }

// Widens a span to the nearest reading at or beyond each end, since that one is beside it too.
fn reach(span: Span, times: [Instant]) -> (Instant, Instant) {
  before = times.get(times.partition_point(at => at <= span.start) - 1)
  after = times.get(times.partition_point(at => at < span.end))
  (before else span.start, after else span.end)
}

// Gives each spell the extremes of the out-of-range readings that make it an excursion. It
// leaves out any that aren't among `shown`, so there may be none.
pub fn measure(
  spells: [Span],
  readings: [Reading],
  shown: [Reading],
  limits: Limits,
) -> List<Excursion> {
  var times = readings.map(reading => reading.at)
  times.sort()
  var breaches = shown.filter(reading => not limits.is_safe(reading.celsius))
  breaches.sort_by_int(reading => reading.at)

  spells.map(span => {
    (from, to) = reach(span, times)
    first = breaches.partition_point(reading => reading.at < from)
    end = breaches.partition_point(reading => reading.at <= to)
    temperatures = breaches[first..end].map(reading => reading.celsius)
    Excursion { span, lowest: temperatures.min(), highest: temperatures.max() }
  })
}
