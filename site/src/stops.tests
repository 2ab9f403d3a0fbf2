import ./helpers { ledger_of, ranch }

fn after_round_trips(rows: [(Int, Str, Str)]) -> List<Bool> {
  places = ["A", "B", "C", "D"].map(name => ranch(name, none))
  Timetable(ledger_of(places, rows.map(((day, from, to)) => (day, from, to, 1))))
    .after_round_trips()
}

test "a round trip touches its own loads and those that follow, and no others" {
  rows = [
    (1, "A", "C"), (2, "C", "A"), (2, "A", "B"), (2, "B", "A"), (3, "C", "D"), (4, "B", "C"),
    (5, "C", "D"),
  ]
  expect after_round_trips(rows) == [false, false, true, true, false, true, true]
}

test "only a circle within one day is a round trip" {
  expect after_round_trips([(1, "A", "B"), (1, "B", "C"), (1, "C", "A")]) == [true, true, true]
  expect not after_round_trips([(1, "A", "B"), (1, "B", "C"), (2, "C", "A")]).has(true)
  expect not after_round_trips([(1, "C", "D"), (1, "B", "C"), (1, "A", "C"), (1, "A", "B")])
    .has(true)
}
