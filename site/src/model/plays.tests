// A slow and obvious model of the brief. It plays the records out in every way that they could have
// happened: each order of a day's events, and each choice of cattle for each truck.
import ../records { Place, Records }
import ./ground_rules { Pen, as_trusted, can_load, era, pen_for, plenty, splits }
import ./worlds { names, ranch_count, site_called }

// Some cattle, counted by where they're from. For those that have grazed on cleared land, that's
// the last cleared ranch that they left, and for the others it's the ranch that raised them.
pub data Lot {
  grazed_at: [Int; ranch_count] = [0; ranch_count],
  raised_at: [Int; ranch_count] = [0; ranch_count],
}

pub fn Lot.add(edit self, other: Lot, times: Int = 1) {
  for ranch in 0..ranch_count {
    @grazed_at[ranch] += times * other.grazed_at[ranch]
    @raised_at[ranch] += times * other.raised_at[ranch]
  }
}

fn Lot.head(self) -> Int { @grazed_at.sum() + @raised_at.sum() }

// `carried` has the cattle in each shipment that has been made so far.
data World { pens: List<(Pen, Lot)>, is_cleared: List<Bool>, carried: List<Lot?> }

// Each history gives the grazed cattle in each shipment.
pub fn all_histories(records: Records) -> List<List<Int>> {
  all_plays(records).map(play => play.map(lot => lot.grazed_at.sum()))
}

// Each play gives all the cattle in each shipment. Any bounds would fit records that have no play,
// so those are played without the counts that the ledger drops. ledger.tests checks which they are.
pub fn all_plays(records: Records) -> List<List<Lot>> {
  var plays =
    play_out(Records { ..records, places: records.places.map(it => believed(records, it)) })
  if plays.is_empty() { plays = play_out(as_trusted(records)) }
  expect not plays.is_empty()
  plays
}

fn play_out(records: Records) -> List<List<Lot>> {
  var start = World {
    pens: [],
    is_cleared: List.filled(records.places.size, false),
    carried: List.filled(records.shipments.size, none),
  }

  for ranch in 0..ranch_count {
    var own = Lot {}
    own.raised_at[ranch] = records.places[ranch].own_herd else plenty
    start.pens.push((Pen { place: names[ranch] }, own))
  }

  for pen in records.shipments.map(it => pen_for(records, it)) {
    if not start.pens.any(it => it.0 == pen) { start.pens.push((pen, Lot {})) }
  }

  var seen = Set.of([start]), waiting: List<World> = [start], plays = List<List<Lot>>()
  while waiting.pop() is some(world) {
    if not world.carried.has(none) { plays.push(world.carried.filter_map(lot => lot)) }
    for next in next_worlds(records, world) {
      if seen.add(next) { waiting.push(next) }
    }
  }

  plays
}

// A ranch that sent more than it ever had is reported, whatever its stays.
fn believed(records: Records, place: Place) -> Place {
  own_herd = place.own_herd else return place
  for shipment in records.shipments {
    so_far = records.shipments.filter(other => other.date <= shipment.date)
    sent = so_far.sum(other => if other.from == place.name { other.head } else { 0 })
    received = so_far.sum(other => if other.to == place.name { other.head } else { 0 })
    if sent > own_herd + received {
      return Place { name: place.name, cleared_on: place.cleared_on }
    }
  }

  place
}

fn next_worlds(records: Records, world: World) -> List<World> {
  pending = List.filled_by(records.shipments.size, i => i).filter(i => world.carried[i] is none)
  today = pending.map(i => records.shipments[i].date).min() else return []
  var worlds = List<World>()
  for i, place in records.places {
    if era(place, today) != :forest and not world.is_cleared[i] {
      var next = copy world
      next.is_cleared[i] = true
      if era(place, today) == :cleared { return [next] }
      worlds.push(next)
    }
  }

  for i in pending {
    if records.shipments[i].date == today { worlds.append(loadings(records, world, i)) }
  }

  worlds
}

fn loadings(records: Records, world: World, i: Int) -> List<World> {
  shipment = records.shipments[i]
  from = site_called(shipment.from)
  to = world.pens.find_where(it => it.0 == pen_for(records, shipment)) else panic("it has a pen")
  sizes =
    world.pens.map(((pen, lot)) => if can_load(records, pen, shipment) { lot.head() } else { 0 })
  var worlds = List<World>()
  for split in splits(sizes, shipment.head) {
    for (emptied, picked) in picks_from_pens(world, split) {
      var carried = picked
      if world.is_cleared[from] {
        carried = Lot {}
        carried.grazed_at[from] = shipment.head
      }

      var next = copy emptied
      next.pens[to].1.add(carried)
      next.carried[i] = carried
      worlds.push(next)
    }
  }

  worlds
}

// Every way to take so many head from each pen, with what it leaves.
fn picks_from_pens(world: World, split: [Int]) -> List<(World, Lot)> {
  var ways: List<(World, Lot)> = [(world, Lot {})]
  for pen, head in split {
    if head == 0 { continue }
    for way in replace(edit ways, []) {
      for picked in picks(world.pens[pen].1, head) {
        var more = copy way
        more.0.pens[pen].1.add(picked, times: -1)
        more.1.add(picked)
        ways.push(more)
      }
    }
  }

  ways
}

// Every way to choose so many head from a lot.
fn picks(from: Lot, head: Int) -> List<Lot> {
  var lots: List<Lot> = [Lot {}]
  for ranch in 0..ranch_count {
    for lot in replace(edit lots, []) {
      room = head - lot.head()
      for grazed in 0..=min(room, from.grazed_at[ranch]) {
        for raised in 0..=min(room - grazed, from.raised_at[ranch]) {
          var more = lot
          more.grazed_at[ranch] = grazed
          more.raised_at[ranch] = raised
          lots.push(more)
        }
      }
    }
  }

  lots.filter(lot => lot.head() == head)
}
