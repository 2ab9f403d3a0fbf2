// A slow and obvious model of the brief. It plays the records out in every way that they could have
// happened: each order of a day's events, and each choice of cattle for each truck.
import random
import ./helpers { january, plant, records_of }
import ./records { Place, Records }

type RanchNumber = Int where 0 <= it <= 3
type Few = Int where 0 <= it <= 3

pub data Ranch { own_herd: Few?, cleared_on: Few? }

// A trip that ends at a plant goes to P, unless it's for Q.
pub data Trip { day: Few, from: RanchNumber, step: RanchNumber, head: Few, is_for_q: Bool = false }

const names: List<Text> = ["A", "B", "C", "D", "P", "Q"]
pub const max_trips = 7

// Four ranches and two plants trade over four days, so that ties and round trips are common.
pub fn small_world(ranches: [Ranch; 4], trips: [Trip]) -> Records {
  places = List.filled_by(4, i => Place {
    name: names[i],
    own_herd: ranches[i].own_herd.map(herd => herd * 2),
    cleared_on: ranches[i].cleared_on.map(day => january(day + 1)),
  })

  var rows = List<(Int, Str, Str, Int)>()
  for trip in trips[..min(trips.size, max_trips)] {
    var to = (trip.from + 1 + trip.step) % 5
    if names[to] == "P" and trip.is_for_q { to += 1 }
    rows.push((trip.day + 2, names[trip.from], names[to], trip.head + 1))
  }

  records_of(places + [plant("P"), plant("Q")], rows)
}

// Cattle only move from A toward D and the plants, so long chains are common and nothing goes
// round. A is cleared, and B may be. The last three trips are deliveries.
pub fn downhill_world(edit rng: random.Rng) -> Records {
  var ranches = [Ranch { own_herd: none, cleared_on: rng.below(2) }; 4]
  for i in 1..4 {
    is_cleared = i == 1 and rng.below(2) == 0
    ranches[i] = Ranch { own_herd: rng.below(3), cleared_on: if is_cleared { rng.below(4) } else { none } }
  }

  var trips = List<Trip>()
  for _ in 0..max_trips - 3 {
    from = rng.below(3)
    trips.push(Trip { day: rng.below(3), from, step: rng.below(3 - from), head: rng.below(4) })
  }

  for is_for_q in [false, true, rng.below(2) == 0] {
    from = rng.below(4)
    trips.push(Trip { day: 2 + rng.below(2), from, step: 3 - from, head: rng.below(4), is_for_q })
  }

  small_world(ranches, trips)
}

data Pasture { grazed: Int = 0, others: Int, is_cleared: Bool = false }

// `carried` has the grazed cattle in each shipment that has been made so far.
data World { pastures: List<Pasture>, carried: List<Int?> }

// Each history gives the grazed cattle in each shipment.
pub fn all_histories(records: Records) -> List<List<Int>> {
  start = World {
    pastures: records.places.map(place => Pasture { others: believed_herd(records, place) }),
    carried: List.filled(records.shipments.size, none),
  }

  var seen = Set.of([start]), waiting: List<World> = [start], histories = List<List<Int>>()
  while waiting.pop() is some(world) {
    if not world.carried.has(none) { histories.push(world.carried.filter_map(count => count)) }
    for next in next_worlds(records, world) {
      if seen.add(next) { waiting.push(next) }
    }
  }

  histories
}

fn believed_herd(records: Records, place: Place) -> Int {
  plenty = 99
  own_herd = place.own_herd else return plenty
  for shipment in records.shipments {
    so_far = records.shipments.filter(other => other.date <= shipment.date)
    sent = so_far.sum(other => if other.from == place.name { other.head } else { 0 })
    received = so_far.sum(other => if other.to == place.name { other.head } else { 0 })
    if sent > own_herd + received { return plenty }
  }

  own_herd
}

fn next_worlds(records: Records, world: World) -> List<World> {
  pending = List.filled_by(records.shipments.size, i => i).filter(i => world.carried[i] is none)
  today = pending.map(i => records.shipments[i].date).min() else return []
  var worlds = List<World>()
  for i, place in records.places {
    if place.cleared_on is some(date) and date <= today and not world.pastures[i].is_cleared {
      var next = copy world
      next.pastures[i].is_cleared = true
      if date < today { return [next] }
      worlds.push(next)
    }
  }

  for i in pending {
    if records.shipments[i].date == today { worlds.append(loadings(records, world, i)) }
  }

  worlds
}

fn loadings(records: Records, world: World, i: Int) -> List<World> {
  shipment = records.shipments[i]
  from = names.find(shipment.from) else panic("it's a small world")
  to = names.find(shipment.to) else panic("it's a small world")
  source = world.pastures[from]
  var worlds = List<World>()
  for grazed in 0..=shipment.head {
    others = shipment.head - grazed
    if grazed > source.grazed or others > source.others { continue }
    carried = if source.is_cleared { shipment.head } else { grazed }
    var next = copy world
    next.pastures[from].grazed -= grazed
    next.pastures[from].others -= others
    next.pastures[to].grazed += carried
    next.pastures[to].others += shipment.head - carried
    next.carried[i] = carried
    worlds.push(next)
  }

  worlds
}

pub fn has_round_trip_in_a_day(records: Records) -> Bool {
  // Dropping the shipments that nothing follows leaves only those that lead into a circle.
  var left = copy records.shipments
  for _ in records.shipments {
    left = left.filter(it => left.any(next => next.from == it.to and next.date == it.date))
  }

  not left.is_empty()
}
