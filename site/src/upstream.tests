import ./helpers { day, ledger_of, plant, ranch }
import ./model { Ranch, Trip }

const buyer = 3

fn example() -> Ledger {
  ledger_of(
    [ranch("A", none), ranch("B", none), ranch("C", none), plant("P")],
    [
      (1, "C", "B", 1), (2, "B", "A", 1), (3, "A", "P", 1),
      (4, "C", "B", 1), (5, "B", "A", 1), (6, "A", "P", 1), (7, "C", "B", 1),
    ],
  )
}

fn trail_of(ids: List<Text>) -> Trail { retrace(example(), buyer, ids) }
fn ids_of(trail: Trail) -> Text { trail.loads.map(load => load.id).join(" ") }

test "each hop narrows the dates that could matter further back" {
  expect deadlines(example(), trail_of([])).get(2) == day(4)
  expect deadlines(example(), trail_of(["S5"])).get(2) == day(4)
  expect deadlines(example(), trail_of(["S5", "S1"])).get(2) == day(1)
  expect deadlines(example(), trail_of(["S2"])).get(0) == day(3)
}

test "a trail stops at a load that's too late, elsewhere or missing" {
  expect ids_of(trail_of(["S2", "S4", "S0"])) == "S2"
  expect ids_of(trail_of(["S2", "S0"])) == "S2"
  expect ids_of(trail_of(["gone", "S2"])) == ""
}

test "a route keeps as much of the trail as it can" {
  expect route_to(example(), trail_of(["S5", "S4"]), 1).map(ids_of) == "S5 S1"
  expect route_to(example(), trail_of(["S2", "S1"]), 3).map(ids_of) == "S5 S4 S3"
  expect route_to(example(), trail_of(["S5", "S4", "S3"]), 4).map(ids_of) == "S5 S4"
  expect route_to(example(), trail_of(["S5"]), 6) is none
}

test "every route ends at its load, and no hop on it widens any ranch's dates" (
  ranches: [Ranch; 4],
  trips: List<Trip>,
) {
  ledger = Ledger(model.small_world(ranches, trips))
  start = Trail(each(4, 5))
  for position, _ in find_leads(ledger, start) {
    route = route_to(ledger, start, position) else panic("a lead has a route")
    expect route.loads.last() == ledger.loads[position]
    for hops in 0..route.loads.size {
      before = deadlines(ledger, route.first_hops(hops))
      for site, deadline in deadlines(ledger, route.first_hops(hops + 1)) {
        expect before.get(site) is some(earlier) and deadline <= earlier
      }
    }
  }
}
