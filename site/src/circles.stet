// When cattle go round between ranches within one day, some truck has to go first. So the herds can
// be too small for that day's loads, even though every ranch's balance is right by the evening.
import graph
import ./ledger { Day, Load, Site, net_arrivals }

// A circle of ranches for whose trucks no order was found. Any of their counts may be too low.
pub data Gridlock { day: Day, sites: List<Size> }

// Its ends are positions among the circle's ranches.
data Truck { from: Size, to: Size, head: Int }

// No quick way to find an order is known. This tries every one for a circle of up to ten trucks.
const max_tries = 1024

pub fn find_gridlocks(sites: [Site], loads: [Load]) -> List<Gridlock> {
  // A ranch that wasn't counted can send all its trucks first, so it breaks any circle.
  legs = loads
    .filter(load => sites[load.from].own_herd is not none)
    .map(load => ((load.from, load.day), (load.to, load.day)))

  graph.strongly_connected_components(legs.map(leg => leg.0), legs)
    .filter(stops => stops.size > 1)
    .map(stops => Gridlock { day: stops[0].1, sites: stops.map(stop => stop.0).sorted() })
    .filter(circle => not can_go_round(sites, loads, circle.sites, circle.day))
    .sorted_by(gridlock => gridlock.day)
}

// At best, the day's loads from outside the circle came first, and those that left it went last.
fn can_go_round(sites: [Site], loads: [Load], circle: [Size], day: Day) -> Bool {
  var herds = circle.map(site => {
    own_herd = sites[site].own_herd else panic("only counted ranches are in a circle")
    own_herd + net_arrivals(loads, site, day - 1)
  })

  var trucks = List<Truck>()
  for load in loads {
    if load.day != day { continue }
    to = circle.find(load.to) else continue
    if circle.find(load.from) is some(from) {
      trucks.push(Truck { from, to, head: load.head })
    } else {
      herds[to] += load.head
    }
  }

  var tried = Set<List<Truck>>()
  finds_order(herds, trucks, edit tried)
}

fn finds_order(
  take herds: List<Int>,
  take waiting: List<Truck>,
  edit tried: Set<List<Truck>>,
) -> Bool {
  send_from_ample_herds(edit herds, edit waiting)
  if waiting.is_empty() { return true }
  if not tried.add(waiting) { return false }

  for i, truck in waiting {
    if tried.size >= max_tries { break }
    if herds[truck.from] < truck.head { continue }
    var after = copy herds
    truck.send(edit after)
    if finds_order(after, waiting[..i] + waiting[i + 1..], edit tried) { return true }
  }

  false
}

// A ranch that can fill all its trucks gains nothing by waiting, so there's no choice to try.
fn send_from_ample_herds(edit herds: List<Int>, edit waiting: List<Truck>) {
  loop {
    var spare = copy herds
    for truck in waiting { spare[truck.from] -= truck.head }
    ready = waiting.filter(truck => spare[truck.from] >= 0)
    if ready.is_empty() { return }
    for truck in ready { truck.send(edit herds) }
    waiting.retain(truck => spare[truck.from] < 0)
  }
}

fn Truck.send(self, edit herds: List<Int>) {
  herds[@from] -= @head
  herds[@to] += @head
}
