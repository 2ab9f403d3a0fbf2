import ./helpers { day }

fn labels(days: Int) -> Text {
  Axis { first: day(1), last: day(1) + days }.ticks().map(it => it.label).join(", ")
}

test "the ticks suit the length of the records" {
  expect labels(0) == "1 Jan"
  expect labels(2) == "1 Jan, 2 Jan, 3 Jan"
  expect labels(100) == "Jan 2025, Feb, Mar, Apr"
  expect labels(1500) == "Jan 2025, Jul, Jan 2026, Jul, Jan 2027, Jul, Jan 2028, Jul, Jan 2029"
}

test "a mistyped year doesn't crowd the scale" (a: time.Date, b: time.Date, frame: Frame) {
  axis = Axis { first: min(a, b).day_number(), last: max(a, b).day_number(), frame }
  expect 1 <= axis.ticks().size <= frame.max_ticks
}
