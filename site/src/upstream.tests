import random
import ./helpers { day, ledger_of, plant, ranch }
import ./ledger { Load }
import ./model/worlds {
  Ranch, Trip, busy_world, downhill_world, plant_p, plant_q, ranch_count, small_world,
  staying_worlds,
}

const buyer = 3

fn example() -> Ledger {
  ledger_of(
    [ranch("A", none), ranch("B", none), ranch("C", none), plant("P")],
    [
      (1, "C", "B", 1), (2, "B", "A", 1), (3, "A", "P", 1),
      (4, "C", "B", 1), (5, "B", "A", 1), (6, "A", "P", 1), (7, "C", "B", 1),
    ],
  )
}

fn trail_of(ids: List<Text>) -> Trail { retrace(example(), buyer, ids) }
fn ids_of(trail: Trail) -> Text { trail.loads.map(load => load.id).join(" ") }

test "each hop narrows the dates that could matter further back" {
  expect deadlines(example(), trail_of([])).get(2) == day(4)
  expect deadlines(example(), trail_of(["S5"])).get(2) == day(4)
  expect deadlines(example(), trail_of(["S5", "S1"])).get(2) == day(1)
  expect deadlines(example(), trail_of(["S2"])).get(0) == day(3)
}

test "a trail stops at a load that's too late, elsewhere or missing" {
  expect ids_of(trail_of(["S2", "S4", "S0"])) == "S2"
  expect ids_of(trail_of(["S2", "S0"])) == "S2"
  expect ids_of(trail_of(["gone", "S2"])) == ""
}

test "a route keeps as much of the trail as it can" {
  expect route_to(example(), trail_of(["S5", "S4"]), 1).map(ids_of) == "S5 S1"
  expect route_to(example(), trail_of(["S2", "S1"]), 3).map(ids_of) == "S5 S4 S3"
  expect route_to(example(), trail_of(["S5", "S4", "S3"]), 4).map(ids_of) == "S5 S4"
  expect route_to(example(), trail_of(["S5"]), 6) is none
}

test "every route ends at its load, and no hop on it widens any ranch's dates" (
  ranches: [Ranch; ranch_count],
  trips: List<Trip>,
) {
  ledger = Ledger(small_world(ranches, trips))
  start = Trail(each(plant_p, plant_q))
  for position, _ in find_leads(ledger, start) {
    route = route_to(ledger, start, position) else panic("a lead has a route")
    expect route.loads.last() == ledger.loads[position]
    for hops in 0..route.loads.size {
      before = deadlines(ledger, route.first_hops(hops))
      for site, deadline in deadlines(ledger, route.first_hops(hops + 1)) {
        expect before.get(site) is some(earlier) and deadline <= earlier
      }
    }
  }
}

// Every way of stepping back from a buyer, the empty one included. No load is taken twice.
fn all_walks(ledger: Ledger, plant: Size) -> List<List<Load>> {
  var walks = List<List<Load>>(), waiting: List<List<Load>> = [[]]
  while waiting.pop() is some(walk) {
    for load in ledger.loads {
      is_in_time = walk.all(nearer => nearer != load and load.day <= nearer.day)
      if walk.last() is some(next) and breaks_stay(ledger, load, next) { continue }
      if is_in_time and load.to == (walk.last()?.from else plant) { waiting.push(walk + [load]) }
    }

    walks.push(walk)
  }

  walks
}

fn breaks_stay(ledger: Ledger, load: Load, next: Load) -> Bool {
  (stay, days) = (ledger.sites[load.to].stay, next.day - load.day)
  days < (stay.shortest else 0) or stay.longest is some(longest) and days > longest
}

fn expect_to_match_walks(ledger: Ledger, plant: Size) {
  walks = all_walks(ledger, plant)
  for walk in walks {
    trail = retrace(ledger, plant, walk.map(load => load.id))
    expect trail.loads == walk

    further = walks.filter(it => it.size > walk.size and it[..walk.size] == walk)
    leading = ledger.loads.filter(load => further.any(it => it[walk.size..].has(load)))
    for i, standing in standings(ledger, trail) {
      load = ledger.loads[i]
      expect (standing == :followed) == walk.has(load)
      expect (standing == :leading) == leading.has(load)
      expect (standing is :too_early | :too_late) == not walks.any(it => it.has(load))
      if standing.fault is not none and walk.last_where(it => it.from == load.to) is some(next) {
        overstayed = ledger.sites[load.to].stay.longest is some(days) and next.day - load.day > days
        expect (standing == :too_early) == overstayed
      }

      expect standing != :too_early or ledger.sites[load.to].stay.longest is not none
    }

    // A ranch on the trail matters until the trail left it, and any other while a load can join it.
    for site in 0..ledger.sites.size {
      last_chance = leading.filter(load => load.from == site).max_by(load => load.day)
      decisive = walk.last_where(load => load.from == site) else last_chance
      expect deadlines(ledger, trail).get(site) == decisive?.day

      // Before then, a day matters if cattle that were there could still leave by such a load.
      last = decisive else continue
      exits = leading.filter(load => load.from == site) + [last]
      found = gaps(ledger, trail).get(site) else []
      for today in day(1) - 3..=last.day {
        longest = ledger.sites[site].stay.longest else 99
        matters = exits.any(load => 0 <= load.day - today <= longest)
        expect matters != found.any(gap => (gap.after else 0) < today < gap.before)
      }
    }
  }
}

test "the dates and loads that still matter are those of the walks that go further back" (
  seed: u64,
) {
  var rng = random.new(seed)
  expect_to_match_walks(Ledger(busy_world(edit rng)), plant_p)
  expect_to_match_walks(Ledger(downhill_world(edit rng)), plant_q)
  for records in staying_worlds(edit rng) { expect_to_match_walks(Ledger(records), plant_p) }
}
