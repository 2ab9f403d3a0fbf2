import random
import ./helpers { day, ledger_of, ranch, staying }
import ./records { Place }

test "only the ranches of the circle that's stuck lose their counts" {
  ledger = ledger_of(
    [ranch("A", 2), ranch("B", 2), ranch("In", 1), ranch("Out", 0)],
    [(1, "In", "A", 1), (1, "A", "B", 4), (1, "B", "A", 4), (1, "B", "Out", 1)],
  )

  expect ledger.gridlocks == [Gridlock { day: day(1), sites: [0, 1] }]
  expect ledger.sites.map(site => site.own_herd) == [none, none, 1, 0]
}

// If A's five go to C first, they never come back for the trip to B.
test "an order is found even if the first truck that could go has to wait" {
  ledger = ledger_of(
    [ranch("A", 5), ranch("B", 0), ranch("C", 0)],
    [(1, "A", "C", 5), (1, "C", "A", 1), (1, "A", "B", 5), (1, "B", "A", 5)],
  )

  expect ledger.gridlocks.is_empty()
}

// A and B swap ten head on the first day.
fn is_stuck(a: Place, b: Place, later: [(Int, Str, Str, Int)]) -> Bool {
  ledger = ledger_of([a, b, ranch("C", 0)], [(1, "A", "B", 10), (1, "B", "A", 10)] + later)
  expect ledger.shortfalls.is_empty()
  for site in ledger.reported_sites() { expect not ledger.sites[site].stay.is_given() }
  not ledger.gridlocks.is_empty()
}

test "own cattle that start a circle come back as arrivals, and their stay runs out" {
  a = staying(ranch("A", 10), none, 5)
  expect not is_stuck(a, ranch("B", 0), [(6, "A", "C", 10)])
  expect is_stuck(a, ranch("B", 0), [(7, "A", "C", 1)])
  expect not is_stuck(a, ranch("B", 10), [(7, "A", "C", 10)])
}

test "a ranch's own herd can start only one of two circles, so it's spared if it can be" {
  a = staying(ranch("A", 10), none, 5)
  second = [(9, "A", "C", 10), (9, "C", "A", 10)]
  expect is_stuck(a, ranch("B", 0), second)
  expect not is_stuck(a, ranch("B", 10), second)
}

test "a ranch with a shortest stay sends its trucks first" {
  expect not is_stuck(staying(ranch("A", 10), 1, none), ranch("B", 0), [])
}

const names = List.filled_by(30, i => "R{i}")

// A day on which ranches of 100 head trade among themselves, in the order that the trucks went.
fn busy_day(trucks: Int) -> List<(Int, Str, Str, Int)> {
  var rng = random.new(3), herds = List.filled(names.size, 100), rows = List<(Int, Str, Str, Int)>()
  while rows.size < trucks {
    (from, to) = (rng.below(names.size), rng.below(names.size))
    if from == to or herds[from] == 0 { continue }
    head = 1 + rng.below(herds[from])
    herds[from] -= head
    herds[to] += head
    rows.push((1, names[from], names[to], head))
  }

  rows
}

test "a thousand trucks in one day are accepted if they're listed in the order that they went" {
  expect ledger_of(names.map(name => ranch(name, 100)), busy_day(1000)).gridlocks.is_empty()
}

test "the search gives up on the largest circle, and then trusts none of its counts" {
  rows = busy_day(1998) + [(1, "R0", "R1", 5000), (1, "R1", "R0", 5000)]
  ledger = ledger_of(names.map(name => ranch(name, 100)), rows)
  expect ledger.shortfalls.is_empty() and ledger.sites.all(site => site.own_herd is none)
}
