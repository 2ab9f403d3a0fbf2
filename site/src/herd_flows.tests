import ./flows { Origin }
import ./helpers { cleared, ledger_of, plant, ranch }

test "the supply names where the most cattle of each kind could have come from" {
  ledger = ledger_of(
    [cleared("X", 1), cleared("Y", 1), ranch("A", 10), ranch("B", none), plant("P")],
    [(2, "X", "A", 20), (2, "Y", "A", 30), (3, "B", "A", 5), (4, "A", "P", 60)],
  )

  last_load = [false, false, false, true]
  grazed = herd_network(ledger, Timetable(ledger), :grazed).find_supply(last_load)
  expect grazed.origins == [Origin { site: 1, head: 30 }, Origin { site: 0, head: 20 }]
  others = herd_network(ledger, Timetable(ledger), :other).find_supply(last_load)
  expect others.origins == [Origin { site: 2, head: 10 }, Origin { site: 3, head: 5 }]
}
