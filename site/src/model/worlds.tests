// Draws worlds that are small enough for the slow models in this folder.
import random
import time
import ../clearing { Clearing }
import ../helpers { january, plant, records_of }
import ../records { Place, Records }

type RanchNumber = Int where 0 <= it <= 3
type Few = Int where 0 <= it <= 3

pub data Ranch { own_herd: Few?, cleared_on: Few? }

// A trip that ends at a plant goes to P, unless it's for Q.
pub data Trip { day: Few, from: RanchNumber, step: RanchNumber, head: Few, is_for_q: Bool = false }

// Every world has these places, in this order.
pub const names: List<Text> = ["A", "B", "C", "D", "P", "Q"]
pub const ranch_count = 4
pub const plant_p = 4
pub const plant_q = 5

const max_trips = 7

pub fn site_called(name: Str) -> Size { names.find(name) else panic("it's a small world") }

// Four ranches and two plants trade over four days, so that ties and round trips are common.
pub fn small_world(ranches: [Ranch; ranch_count], trips: [Trip]) -> Records {
  places = List.filled_by(ranch_count, i => Place {
    name: names[i],
    own_herd: ranches[i].own_herd.map(herd => herd * 2),
    cleared_on: ranches[i].cleared_on.map(day => Clearing.day(january(day + 1))),
  })

  var rows = List<(Int, Str, Str, Int)>()
  for trip in trips[..min(trips.size, max_trips)] {
    var to = (trip.from + 1 + trip.step) % 5
    if to == plant_p and trip.is_for_q { to = plant_q }
    rows.push((trip.day + 2, names[trip.from], names[to], trip.head + 1))
  }

  records_of(places + [plant("P"), plant("Q")], rows)
}

// Generated worlds tend to be quiet. These are busy, with one cleared ranch and small herds.
pub fn busy_world(edit rng: random.Rng) -> Records {
  var ranches = [Ranch { own_herd: none, cleared_on: rng.below(3) }; ranch_count]
  for i in 1..ranch_count {
    ranches[i] = Ranch { own_herd: rng.below(4), cleared_on: none }
  }

  trips = List.filled_by(max_trips, _ => Trip {
    day: rng.below(4),
    from: rng.below(4),
    step: rng.below(4),
    head: rng.below(4),
  })

  small_world(ranches, trips)
}

// Cattle only move from A toward D and the plants, so long chains are common and nothing goes
// round. A is cleared, and B may be. The last three trips are deliveries.
pub fn downhill_world(edit rng: random.Rng) -> Records {
  var ranches = [Ranch { own_herd: none, cleared_on: rng.below(2) }; ranch_count]
  for i in 1..ranch_count {
    is_cleared = i == 1 and rng.below(2) == 0
    ranches[i] = Ranch {
      own_herd: rng.below(3),
      cleared_on: if is_cleared { rng.below(4) } else { none },
    }
  }

  var trips = List<Trip>()
  for _ in 0..max_trips - 3 {
    from = rng.below(3)
    trips.push(Trip { day: rng.below(3), from, step: rng.below(3 - from), head: rng.below(4) })
  }

  for is_for_q in [false, true, rng.below(2) == 0] {
    from = rng.below(4)
    trips.push(Trip { day: 2 + rng.below(2), from, step: 3 - from, head: rng.below(4), is_for_q })
  }

  small_world(ranches, trips)
}

// Cattle go round in circles of two or three ranches, on one of two days. The circles may overlap.
pub fn circling_world(edit rng: random.Rng) -> Records {
  var ranches = [Ranch { own_herd: none, cleared_on: none }; ranch_count]
  for i in rng.below(2)..ranch_count { ranches[i].own_herd = rng.below(3) }

  var trips = List<Trip>(), ring: List<Int> = [0, 1, 2, 3]
  while trips.size + 3 <= max_trips {
    rng.shuffle(edit ring)
    (size, day, head) = (2 + rng.below(2), rng.below(2), rng.below(3))
    for i, from in ring[..size] {
      step = (ring[(i + 1) % size] - from + 4) % 5
      trips.push(Trip { day, from, step, head: head + rng.below(2) })
    }
  }

  rng.shuffle(edit trips)
  small_world(ranches, trips)
}

// Three even swaps, on any days, and then a delivery. Their balances are right, so all depends on
// who goes first. A is cleared.
fn swapping_world(edit rng: random.Rng) -> Records {
  var ranches = [Ranch { own_herd: 1, cleared_on: rng.below(4) }; ranch_count]
  for i in 1..ranch_count {
    ranches[i] = Ranch { own_herd: min(rng.below(4), 1), cleared_on: none }
  }

  var trips = List<Trip>()
  for _ in 0..3 {
    (day, from, head) = (rng.below(4), rng.below(2), rng.below(2))
    trips.push(Trip { day, from, step: 0, head })
    trips.push(Trip { day, from: from + 1, step: 3, head })
  }

  trips.push(Trip { day: 3, from: 1, step: 2, head: 0 })
  rng.shuffle(edit trips)
  small_world(ranches, trips)
}

// The same world, in which most ranches have stays, of up to two days.
pub fn with_stays(take records: Records, edit rng: random.Rng) -> Records {
  for i in 0..ranch_count {
    edit place = records.places[i]
    if rng.below(3) == 0 { place.shortest_stay = rng.below(3) }
    if rng.below(2) == 0 {
      place.longest_stay = max(rng.below(3), place.shortest_stay else 0)
    }
  }

  records
}

// One world of each kind, with stays.
pub fn staying_worlds(edit rng: random.Rng) -> List<Records> {
  worlds: List<Records> = [
    busy_world(edit rng),
    downhill_world(edit rng),
    circling_world(edit rng),
    swapping_world(edit rng),
  ]
  worlds.map(world => with_stays(world, edit rng))
}

// The same world, moved so that a year ends in or near it. Most of its clearing dates are then cut
// down to their months or years.
pub fn with_periods(take records: Records, edit rng: random.Rng) -> Records {
  shift = -rng.below(6)
  for edit shipment in records.shipments { shipment.date = moved(shipment.date, shift) }
  for edit place in records.places {
    some(:day(given)) = place.cleared_on else continue
    date = moved(given, shift)
    place.cleared_on = match rng.below(5) {
      0 => :day(date)
      1 | 2 => :month(date.year_month())
      else => :year(date.year)
    }
  }

  records
}

fn moved(date: time.Date, days: Int) -> time.Date {
  date.plus_days(days) else panic("it's near 2025")
}

// The same world, with other names for its places and other IDs for its shipments, by position.
pub fn relabeled(take records: Records, new_names: [Text], ids: [Text]) -> Records {
  for i in 0..records.shipments.size {
    edit shipment = records.shipments[i]
    shipment.id = ids[i]
    shipment.from = new_names[site_called(shipment.from)]
    shipment.to = new_names[site_called(shipment.to)]
  }

  for i in 0..records.places.size { records.places[i].name = new_names[i] }
  records
}
