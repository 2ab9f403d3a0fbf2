import ./cases { four_deliveries }
import ./helpers { cleared, ledger_of, plant, ranch }

// The IDs of the chained loads, where X was cleared on day 5.
fn chained(rows: [(Int, Str, Str)]) -> List<Text> {
  ledger = ledger_of(
    [cleared("X", 5), ranch("A", none), ranch("B", none), plant("P")],
    rows.map(((day, from, to)) => (day, from, to, 1)),
  )

  var ids = List<Text>()
  for i, is_chained in find_chained(ledger) {
    if is_chained { ids.push(ledger.loads[i].id) }
  }

  ids
}

test "a chain runs in date order" {
  expect chained([(6, "X", "A"), (7, "A", "B"), (8, "B", "P")]) == ["S0", "S1", "S2"]
  expect chained([(6, "X", "A"), (9, "A", "B"), (8, "B", "P")]) == ["S0", "S1"]
}

test "cattle that left before the clearing start no chain" {
  expect chained([(4, "X", "A"), (7, "A", "P")]).is_empty()
}

test "one day's loads make a chain however they're listed" {
  expect chained([(6, "B", "P"), (6, "A", "B"), (6, "X", "A")]) == ["S0", "S1", "S2"]
}

test "a round trip doesn't start a chain by itself" {
  expect chained([(6, "A", "B"), (6, "B", "A")]).is_empty()
}

test "a chain keeps each stay, both of whose ends count" {
  expect find_chained(Ledger(four_deliveries(30, 90))) == [true, false, true, true, false]
}
