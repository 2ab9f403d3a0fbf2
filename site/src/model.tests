// A slow and obvious model of the brief. It plays the records out in every way that they could have
// happened: each order of a day's events, and each choice of cattle for each truck.
import random
import time
import ./clearing { Clearing }
import ./helpers { january, plant, records_of }
import ./ledger { Ledger }
import ./records { Place, Records, Shipment }

type RanchNumber = Int where 0 <= it <= 3
type Few = Int where 0 <= it <= 3

pub data Ranch { own_herd: Few?, cleared_on: Few? }

// A trip that ends at a plant goes to P, unless it's for Q.
pub data Trip { day: Few, from: RanchNumber, step: RanchNumber, head: Few, is_for_q: Bool = false }

const names: List<Text> = ["A", "B", "C", "D", "P", "Q"]
pub const max_trips = 7
const plenty = 99

// Four ranches and two plants trade over four days, so that ties and round trips are common.
pub fn small_world(ranches: [Ranch; 4], trips: [Trip]) -> Records {
  places = List.filled_by(4, i => Place {
    name: names[i],
    own_herd: ranches[i].own_herd.map(herd => herd * 2),
    cleared_on: ranches[i].cleared_on.map(day => Clearing.day(january(day + 1))),
  })

  var rows = List<(Int, Str, Str, Int)>()
  for trip in trips[..min(trips.size, max_trips)] {
    var to = (trip.from + 1 + trip.step) % 5
    if names[to] == "P" and trip.is_for_q { to += 1 }
    rows.push((trip.day + 2, names[trip.from], names[to], trip.head + 1))
  }

  records_of(places + [plant("P"), plant("Q")], rows)
}

// Generated worlds tend to be quiet. These are busy, with one cleared ranch and small herds.
pub fn busy_world(edit rng: random.Rng) -> Records {
  var ranches = [Ranch { own_herd: none, cleared_on: rng.below(3) }; 4]
  for i in 1..4 {
    ranches[i] = Ranch { own_herd: rng.below(4), cleared_on: none }
  }

  trips = List.filled_by(max_trips, _ => Trip {
    day: rng.below(4),
    from: rng.below(4),
    step: rng.below(4),
    head: rng.below(4),
  })

  small_world(ranches, trips)
}

// Cattle only move from A toward D and the plants, so long chains are common and nothing goes
// round. A is cleared, and B may be. The last three trips are deliveries.
pub fn downhill_world(edit rng: random.Rng) -> Records {
  var ranches = [Ranch { own_herd: none, cleared_on: rng.below(2) }; 4]
  for i in 1..4 {
    is_cleared = i == 1 and rng.below(2) == 0
    ranches[i] = Ranch {
      own_herd: rng.below(3),
      cleared_on: if is_cleared { rng.below(4) } else { none },
    }
  }

  var trips = List<Trip>()
  for _ in 0..max_trips - 3 {
    from = rng.below(3)
    trips.push(Trip { day: rng.below(3), from, step: rng.below(3 - from), head: rng.below(4) })
  }

  for is_for_q in [false, true, rng.below(2) == 0] {
    from = rng.below(4)
    trips.push(Trip { day: 2 + rng.below(2), from, step: 3 - from, head: rng.below(4), is_for_q })
  }

  small_world(ranches, trips)
}

// Cattle go round in circles of two or three ranches, on one of two days. The circles may overlap.
pub fn circling_world(edit rng: random.Rng) -> Records {
  var ranches = [Ranch { own_herd: none, cleared_on: none }; 4]
  for i in rng.below(2)..4 { ranches[i].own_herd = rng.below(3) }

  var trips = List<Trip>(), ring: List<Int> = [0, 1, 2, 3]
  while trips.size + 3 <= max_trips {
    rng.shuffle(edit ring)
    (size, day, head) = (2 + rng.below(2), rng.below(2), rng.below(3))
    for i, from in ring[..size] {
      step = (ring[(i + 1) % size] - from + 4) % 5
      trips.push(Trip { day, from, step, head: head + rng.below(2) })
    }
  }

  rng.shuffle(edit trips)
  small_world(ranches, trips)
}

// Three even swaps, on any days, and then a delivery. Their balances are right, so all depends on
// who goes first. A is cleared.
fn swapping_world(edit rng: random.Rng) -> Records {
  var ranches = [Ranch { own_herd: 1, cleared_on: rng.below(4) }; 4]
  for i in 1..4 {
    ranches[i] = Ranch { own_herd: min(rng.below(4), 1), cleared_on: none }
  }

  var trips = List<Trip>()
  for _ in 0..3 {
    (day, from, head) = (rng.below(4), rng.below(2), rng.below(2))
    trips.push(Trip { day, from, step: 0, head })
    trips.push(Trip { day, from: from + 1, step: 3, head })
  }

  trips.push(Trip { day: 3, from: 1, step: 2, head: 0 })
  rng.shuffle(edit trips)
  small_world(ranches, trips)
}

// The same world, in which most ranches have stays, of up to two days.
pub fn with_stays(take records: Records, edit rng: random.Rng) -> Records {
  for i in 0..4 {
    edit place = records.places[i]
    if rng.below(3) == 0 { place.shortest_stay = rng.below(3) }
    if rng.below(2) == 0 {
      place.longest_stay = max(rng.below(3), place.shortest_stay else 0)
    }
  }

  records
}

// One world of each kind, with stays.
pub fn staying_worlds(edit rng: random.Rng) -> List<Records> {
  worlds: List<Records> = [
    busy_world(edit rng),
    downhill_world(edit rng),
    circling_world(edit rng),
    swapping_world(edit rng),
  ]
  worlds.map(world => with_stays(world, edit rng))
}

// The same world, moved so that a year ends in or near it. Most of its clearing dates are then cut
// down to their months or years.
pub fn with_periods(take records: Records, edit rng: random.Rng) -> Records {
  shift = -rng.below(6)
  for edit shipment in records.shipments { shipment.date = moved(shipment.date, shift) }
  for edit place in records.places {
    some(:day(given)) = place.cleared_on else continue
    date = moved(given, shift)
    place.cleared_on = match rng.below(5) {
      0 => :day(date)
      1 | 2 => :month(date.year_month())
      else => :year(date.year)
    }
  }

  records
}

fn moved(date: time.Date, days: Int) -> time.Date {
  date.plus_days(days) else panic("it's near 2025")
}

// The forest fell at some moment of the day, month or year that's given, and nobody knows which.
pub type Era = forest | either | cleared

pub fn era(place: Place, date: time.Date) -> Era {
  clearing = place.cleared_on else return :forest
  (now, given): ((Int, Int, Int), (Int, Int, Int)) = match clearing {
    :day(it) => ((date.year, date.month, date.day), (it.year, it.month, it.day))
    :month(it) => ((date.year, date.month, 0), (it.year, it.month, 0))
    :year(year) => ((date.year, 0, 0), (year, 0, 0))
  }

  if now < given { :forest } else if now == given { :either } else { :cleared }
}

pub fn is_within_stay(place: Place, arrived: time.Date, left: time.Date) -> Bool {
  days = left.day_number() - arrived.day_number()
  days >= (place.shortest_stay else 0)
    and not (place.longest_stay is some(longest) and days > longest)
}

// The same world, with other names for its places and other IDs for its shipments, by position.
pub fn relabeled(take records: Records, new_names: [Text], ids: [Text]) -> Records {
  for i in 0..records.shipments.size {
    edit shipment = records.shipments[i]
    shipment.id = ids[i]
    shipment.from = new_names[names.find(shipment.from) else panic("it's a small world")]
    shipment.to = new_names[names.find(shipment.to) else panic("it's a small world")]
  }

  for i in 0..records.places.size { records.places[i].name = new_names[i] }
  records
}

// Some cattle, counted by where they're from. For those that have grazed on cleared land, that's
// the last cleared ranch that they left, and for the others it's the ranch that raised them.
pub data Lot { grazed_at: [Int; 4] = [0; 4], raised_at: [Int; 4] = [0; 4] }

pub fn Lot.add(edit self, other: Lot, times: Int = 1) {
  for ranch in 0..4 {
    @grazed_at[ranch] += times * other.grazed_at[ranch]
    @raised_at[ranch] += times * other.raised_at[ranch]
  }
}

fn Lot.head(self) -> Int { @grazed_at.sum() + @raised_at.sum() }

// `carried` has the cattle in each shipment that has been made so far.
data World { pens: List<(Pen, Lot)>, is_cleared: List<Bool>, carried: List<Lot?> }

// Each history gives the grazed cattle in each shipment.
pub fn all_histories(records: Records) -> List<List<Int>> {
  all_plays(records).map(play => play.map(lot => lot.grazed_at.sum()))
}

// Each play gives all the cattle in each shipment. Any bounds would fit records that have no play,
// so those are played without the counts that the ledger drops. ledger.tests checks which they are.
pub fn all_plays(records: Records) -> List<List<Lot>> {
  var plays =
    play_out(Records { ..records, places: records.places.map(it => believed(records, it)) })
  if plays.is_empty() { plays = play_out(as_trusted(records)) }
  expect not plays.is_empty()
  plays
}

pub fn as_trusted(records: Records) -> Records {
  var trusted = copy records
  for i, site in Ledger(records).sites {
    trusted.places[i].own_herd = site.own_herd
    trusted.places[i].shortest_stay = site.stay.shortest
    trusted.places[i].longest_stay = site.stay.longest
  }

  trusted
}

fn play_out(records: Records) -> List<List<Lot>> {
  var start = World {
    pens: [],
    is_cleared: List.filled(records.places.size, false),
    carried: List.filled(records.shipments.size, none),
  }

  for ranch in 0..4 {
    var own = Lot {}
    own.raised_at[ranch] = records.places[ranch].own_herd else plenty
    start.pens.push((Pen { place: names[ranch] }, own))
  }

  for pen in records.shipments.map(it => pen_for(records, it)) {
    if not start.pens.any(it => it.0 == pen) { start.pens.push((pen, Lot {})) }
  }

  var seen = Set.of([start]), waiting: List<World> = [start], plays = List<List<Lot>>()
  while waiting.pop() is some(world) {
    if not world.carried.has(none) { plays.push(world.carried.filter_map(lot => lot)) }
    for next in next_worlds(records, world) {
      if seen.add(next) { waiting.push(next) }
    }
  }

  plays
}

// A ranch that sent more than it ever had is reported, whatever its stays.
fn believed(records: Records, place: Place) -> Place {
  own_herd = place.own_herd else return place
  for shipment in records.shipments {
    so_far = records.shipments.filter(other => other.date <= shipment.date)
    sent = so_far.sum(other => if other.from == place.name { other.head } else { 0 })
    received = so_far.sum(other => if other.to == place.name { other.head } else { 0 })
    if sent > own_herd + received {
      return Place { name: place.name, cleared_on: place.cleared_on }
    }
  }

  place
}

fn next_worlds(records: Records, world: World) -> List<World> {
  pending = List.filled_by(records.shipments.size, i => i).filter(i => world.carried[i] is none)
  today = pending.map(i => records.shipments[i].date).min() else return []
  var worlds = List<World>()
  for i, place in records.places {
    if era(place, today) != :forest and not world.is_cleared[i] {
      var next = copy world
      next.is_cleared[i] = true
      if era(place, today) == :cleared { return [next] }
      worlds.push(next)
    }
  }

  for i in pending {
    if records.shipments[i].date == today { worlds.append(loadings(records, world, i)) }
  }

  worlds
}

fn loadings(records: Records, world: World, i: Int) -> List<World> {
  shipment = records.shipments[i]
  from = names.find(shipment.from) else panic("it's a small world")
  to = world.pens.find_where(it => it.0 == pen_for(records, shipment)) else panic("it has a pen")
  sizes =
    world.pens.map(((pen, lot)) => if can_load(records, pen, shipment) { lot.head() } else { 0 })
  var worlds = List<World>()
  for split in splits(sizes, shipment.head) {
    for (emptied, picked) in picks_from_pens(world, split) {
      var carried = picked
      if world.is_cleared[from] {
        carried = Lot {}
        carried.grazed_at[from] = shipment.head
      }

      var next = copy emptied
      next.pens[to].1.add(carried)
      next.carried[i] = carried
      worlds.push(next)
    }
  }

  worlds
}

// Every way to take so many head from each pen, with what it leaves.
fn picks_from_pens(world: World, split: [Int]) -> List<(World, Lot)> {
  var ways: List<(World, Lot)> = [(world, Lot {})]
  for pen, head in split {
    if head == 0 { continue }
    for way in replace(edit ways, []) {
      for picked in picks(world.pens[pen].1, head) {
        var more = copy way
        more.0.pens[pen].1.add(picked, times: -1)
        more.1.add(picked)
        ways.push(more)
      }
    }
  }

  ways
}

// Every way to choose so many head from a lot.
fn picks(from: Lot, head: Int) -> List<Lot> {
  var lots: List<Lot> = [Lot {}]
  for ranch in 0..4 {
    for lot in replace(edit lots, []) {
      room = head - lot.head()
      for grazed in 0..=min(room, from.grazed_at[ranch]) {
        for raised in 0..=min(room - grazed, from.raised_at[ranch]) {
          var more = lot
          more.grazed_at[ranch] = grazed
          more.raised_at[ranch] = raised
          lots.push(more)
        }
      }
    }
  }

  lots.filter(lot => lot.head() == head)
}

pub fn has_round_trip_in_a_day(records: Records) -> Bool {
  // Dropping the shipments that nothing follows leaves only those that lead into a circle.
  var left = copy records.shipments
  for _ in records.shipments {
    left = left.filter(it => left.any(next => next.from == it.to and next.date == it.date))
  }

  not left.is_empty()
}

// Whether the trucks could go in some order, by date, with none taking more than its ranch has
// ready.
pub fn can_be_shipped(records: Records) -> Bool {
  var herds = Map<Pen, Int>(), seen = Set<(List<Int>, List<Shipment>)>()
  for it in records.places { herds[Pen { place: it.name }] = it.own_herd else plenty }
  for it in records.shipments { _ = herds.get_or_insert(pen_for(records, it), 0) }
  can_finish(records, herds, records.shipments, edit seen)
}

fn can_finish(
  records: Records,
  herds: Map<Pen, Int>,
  waiting: [Shipment],
  edit seen: Set<(List<Int>, List<Shipment>)>,
) -> Bool {
  if not seen.add((herds.values(), waiting)) { return false }
  for next in waiting {
    if waiting.any(it => it.date < next.date) { continue }
    pens = herds.keys().filter(pen => can_load(records, pen, next))
    for split in splits(pens.map(pen => herds.get(pen) else 0), next.head) {
      var after = copy herds
      for i, pen in pens { after.get_or_insert(pen, 0) -= split[i] }
      after.get_or_insert(pen_for(records, next), 0) += next.head
      if can_finish(records, after, waiting.filter(it => it != next), edit seen) { return true }
    }
  }

  waiting.is_empty()
}

// A ranch with stays keeps each day's arrivals apart. Any other puts them in with its own herd.
data Pen { place: Text, arrived: time.Date? = none }

pub fn place_called(records: Records, name: Str) -> Place {
  records.places.first_where(place => place.name == name) else panic("no such place")
}

fn pen_for(records: Records, shipment: Shipment) -> Pen {
  place = place_called(records, shipment.to)
  has_stays = place.shortest_stay is not none or place.longest_stay is not none
  Pen { place: place.name, arrived: if has_stays { shipment.date } else { none } }
}

fn can_load(records: Records, pen: Pen, shipment: Shipment) -> Bool {
  if pen.place != shipment.from { return false }
  arrived = pen.arrived else return true
  is_within_stay(place_called(records, pen.place), arrived, shipment.date)
}

// Every way to take so many head from pens of these sizes.
fn splits(sizes: [Int], head: Int) -> List<List<Int>> {
  var found: List<List<Int>> = [[]]
  for size in sizes {
    for taken in replace(edit found, []) {
      for more in 0..=min(size, head - taken.sum()) { found.push(taken + [more]) }
    }
  }

  found.filter(taken => taken.sum() == head)
}

// The most grazed cattle, or the most others, that could be brought to these shipments together,
// keeping the stays and overloading no truck. It lists every journey, and tries each number of
// animals on each.
pub fn most_brought(records: Records, rows: [Size], is_grazed: Bool) -> Int {
  shipments = records.shipments
  var journeys = List<List<Size>>(), waiting: List<List<Size>> = rows.map(row => [row])
  while waiting.pop() is some(journey) {
    first = shipments[journey[0]]
    site = names.find(first.from) else panic("it's a small world")
    place = records.places[site]
    if is_grazed and era(place, first.date) != :forest {
      journeys.push(journey)
      continue
    }

    if not is_grazed {
      if era(place, first.date) == :cleared { continue }
      journeys.push(journey + [shipments.size + site])
    }

    for row, it in shipments {
      if it.to == first.from
          and is_within_stay(place, it.date, first.date)
          and not journey.has(row) {
        waiting.push([row] + journey)
      }
    }
  }

  herds = records.places.map(place => Int(place.own_herd else plenty))
  most_on(journeys, shipments.map(it => Int(it.head)) + herds)
}

// Each journey lists the trucks and the herd whose room it takes up.
fn most_on(journeys: [List<Size>], room: [Int]) -> Int {
  journey = journeys.first() else return 0
  without = most_on(journeys[1..], room)
  if journey.any(i => room[i] == 0) { return without }
  var left: List<Int> = room
  for i in journey { left[i] -= 1 }
  max(without, 1 + most_on(journeys, left))
}
