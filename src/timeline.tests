const chilled = Limits { min_celsius: 2, max_celsius: 8, max_gap_seconds: 3, budget_seconds: 5 }

// Draws each second from 0 to `end`: `.` is safe, `X` is an excursion and `?` is unknown.
fn drawn(readings: [(Instant, Celsius)], end: Instant, is_delivered: Bool = true) -> Text {
  period = Period { start: 0, end, is_delivered }
  spans = spans_of(readings.map(((at, celsius)) => Reading { at, celsius }), chilled, period)
  var picture = ""
  for span in spans {
    mark = match span.condition {
      :safe => "."
      :excursion => "X"
      :unknown => "?"
    }

    picture.add(mark.repeat(span.end - span.start))
  }

  picture
}

test "the time on both sides of a reading that's too warm or too cold is an excursion" {
  expect drawn([(0, 5), (2, 5), (4, 8.01), (6, 5), (8, 5)], 8) == "..XXXX.."
  expect drawn([(0, 5), (2, 5), (4, 1.99), (6, 5), (8, 5)], 8) == "..XXXX.."
}

test "the ends of the range are safe" { expect drawn([(0, 2), (3, 8)], 3) == "..." }

test "all of a gap is unknown, once it's longer than the limit" {
  expect drawn([(0, 5), (3, 5), (7, 5)], 7) == "...????"
  expect drawn([(0, 9), (3, 9), (7, 9)], 7) == "XXX????"
}

test "the first and last readings speak for the ends of the journey, if they're near enough" {
  expect drawn([(3, 9), (4, 5)], 7) == "XXXX..."
  expect drawn([(4, 9), (5, 5)], 9) == "????X????"
}

test "with no readings, even a short journey is unknown" { expect drawn([], 2) == "??" }

test "in transit, the time since the last reading is unknown" {
  expect drawn([(0, 5), (2, 5)], 3, is_delivered: false) == "..?"
}

test "when two readings of one instant disagree, the one that's out of range counts" {
  expect drawn([(0, 5), (2, 5), (2, 9), (4, 5)], 4) == "XXXX"
  expect drawn([(4, 5), (2, 9), (2, 5), (0, 5), (2, 5)], 4) == "XXXX"
}
