import ./chains { find_chained }
import ./helpers { cleared, day, ledger_of, plant, ranch }

// A has 10 of its own, takes 30 from cleared land, and ships 35.
fn limit(goal: [Int], facts: [Fact]) -> Int {
  ledger =
    ledger_of([cleared("X", 1), ranch("A", 10), plant("P")], [(2, "X", "A", 30), (3, "A", "P", 35)])

  if goal.size != ledger.loads.size { panic("there's a weight for each load") }
  ceiling(ledger, find_chained(ledger), goal, facts)
}

test "with no facts, a load is limited only by its size" {
  expect limit([0, 1], []) == 35
  expect limit([0, -1], []) == 0
}

test "a fact about the ranch that a load left tightens its limits" {
  expect limit([0, 1], [Fact { site: 1, day: day(3), cattle: :grazed }]) == 30
  expect limit([0, -1], [Fact { site: 1, day: day(3), cattle: :other }]) == -25
}

test "a fact about the others can start from the whole herd of an earlier day" {
  expect [1, 2, 4].map(
    since => limit([0, -1], [Fact { site: 1, day: day(3), cattle: :other, since: day(since) }])
  ) == [-25, 5, -25]
}

test "a fact about a ranch that has been cleared is ignored" {
  expect limit([1, 0], [Fact { site: 0, day: day(2), cattle: :grazed }]) == 30
}
