// When cattle go round between ranches within one day, some truck has to go first. So the herds can
// be too small for that day's loads, even though every ranch's balance is right by the evening.
import graph
import ./calendar { Day }
import ./ledger { Load, Site }
import ./stock { Departure, departures_from, own_needed }

// A circle of ranches for whose trucks no order was found. Any of their counts may be too low.
pub data Gridlock { day: Day, sites: List<Size> }

// Its ends are positions among the circle's ranches.
data Truck { from: Size, to: Size, head: Int }

// No quick way to find an order is known. This tries every one for a circle of up to ten trucks.
const max_tries = 1024

pub fn find_gridlocks(sites: [Site], loads: [Load]) -> List<Gridlock> {
  legs = loads
    .filter(load => may_have_to_wait(sites[load.from]))
    .map(load => ((load.from, load.day), (load.to, load.day)))

  circles = graph.strongly_connected_components(legs.map(leg => leg.0), legs)
    .filter(stops => stops.size > 1)
    .map(stops => Gridlock { day: stops[0].1, sites: stops.map(stop => stop.0).sorted() })
    .sorted_by(circle => circle.day)

  // Own cattle that start a circle come back as arrivals, whose stay can run out. So each order
  // that's found is written into its ranches' departures, and later circles have to fit with it.
  var plans = Map<Size, List<Departure>>(), stuck = List<Gridlock>()
  for site in Set.of(circles.flat_map(circle => circle.sites)) {
    plans[site] = departures_from(loads, site, sites[site].stay)
  }

  for circle in circles {
    if not go_round(sites, loads.filter(load => load.day == circle.day), circle, edit plans) {
      stuck.push(circle)
    }
  }

  stuck
}

// A ranch can send all its trucks first, and so breaks any circle, if it wasn't counted or if the
// day's arrivals are of no use to it yet.
fn may_have_to_wait(site: Site) -> Bool {
  site.own_herd is not none and (site.stay.shortest else 0) == 0
}

// A ranch in a circle. `today` is a position in its plan, and `arriving` is all that comes that
// day.
data Member { site: Site, plan: List<Departure>, today: Size, arriving: Int }

// At best, the day's loads from outside the circle came first, and those that left it went last.
fn go_round(
  sites: [Site],
  loads: [Load],
  circle: Gridlock,
  edit plans: Map<Size, List<Departure>>,
) -> Bool {
  members = circle.sites.map(site => {
    plan = plans.get(site) else panic("each ranch in a circle has a plan")
    Member {
      site: sites[site],
      plan,
      today: plan.partition_point(departure => departure.day < circle.day),
      arriving: loads.sum(load => if load.to == site { load.head } else { 0 }),
    }
  })

  var trucks = List<Truck>(), from_outside = List.filled(members.size, 0)
  for load in loads {
    to = circle.sites.find(load.to) else continue
    if circle.sites.find(load.from) is some(from) {
      trucks.push(Truck { from, to, head: load.head })
    } else {
      from_outside[to] += load.head
    }
  }

  for starts in Set.of([
    members.map(it => it.free_start()),
    members.map(it => it.greatest_start()),
  ]) {
    var tried = Set<List<Truck>>()
    herds = List.filled_by(members.size, i => starts[i] + from_outside[i])
    order = find_order(herds, trucks, edit tried) else continue
    for i, head in starts_needed(from_outside, order) {
      plans[circle.sites[i]] = members[i].starting_with(head)
    }

    return true
  }

  false
}

// The ranch's plan, if so many have to leave before any of the day's arrivals can.
fn Member.starting_with(self, head: Int) -> List<Departure> {
  all = @plan[@today]
  var plan = copy @plan
  plan[@today].head -= head
  plan.insert(@today, Departure { ..all, head, ready: all.ready - @arriving })
  plan
}

// The most that it can start the day with, and still fill every later truck.
fn Member.greatest_start(self) -> Int {
  own_herd = @site.own_herd else panic("only counted ranches are in a circle")
  head = @plan[@today].head
  head - max(0, own_needed(@starting_with(head)) - own_herd)
}

// The most that it can start the day with, at no cost to a later circle.
fn Member.free_start(self) -> Int {
  if @site.stay.longest is none { return @greatest_start() }
  head = @plan[@today].head
  head - (own_needed(@starting_with(head)[..@today + 2]) - own_needed(@plan[..@today + 1]))
}

fn starts_needed(take herds: List<Int>, order: [Truck]) -> List<Int> {
  var needed = List.filled(herds.size, 0)
  for truck in order {
    truck.send(edit herds)
    needed[truck.from] = max(needed[truck.from], -herds[truck.from])
  }

  needed
}

fn find_order(
  take herds: List<Int>,
  take waiting: List<Truck>,
  edit tried: Set<List<Truck>>,
) -> List<Truck>? {
  var order = send_from_ample_herds(edit herds, edit waiting)
  if waiting.is_empty() { return order }
  if not tried.add(waiting) { return none }

  for i, truck in waiting {
    if tried.size >= max_tries { break }
    if herds[truck.from] < truck.head { continue }
    var after = copy herds
    truck.send(edit after)
    rest = find_order(after, waiting[..i] + waiting[i + 1..], edit tried) else continue
    order.push(truck)
    return order + rest
  }

  none
}

// A ranch that can fill all its trucks gains nothing by waiting, so there's no choice to try.
fn send_from_ample_herds(edit herds: List<Int>, edit waiting: List<Truck>) -> List<Truck> {
  var sent = List<Truck>()
  loop {
    var spare = copy herds
    for truck in waiting { spare[truck.from] -= truck.head }
    ready = waiting.filter(truck => spare[truck.from] >= 0)
    if ready.is_empty() { return sent }
    for truck in ready { truck.send(edit herds) }
    waiting.retain(truck => spare[truck.from] < 0)
    sent += ready
  }
}

fn Truck.send(self, edit herds: List<Int>) {
  herds[@from] -= @head
  herds[@to] += @head
}
