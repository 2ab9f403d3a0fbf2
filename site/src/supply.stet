// Finds how many cattle of one kind could have reached some loads, as a maximum flow through the
// stops. The narrowest part of that flow names the facts that give ceiling.stet its best limit.
// It takes no notice of the stays, which are left to transfers.stet.
import graph
import ./ceiling { Cattle, Fact }
import ./ledger { Ledger }
import ./stops { Leg, Stop, Timetable }

pub data Origin { key site: Size, head: Int }

// The cattle that a supply puts on one load. Their way ends there if it's one of the chosen.
pub data Party { load: Size, head: Int, is_chosen: Bool }

// `origins` and `parties` are one way in which the most could have come. There may be others.
pub data Supply { origins: List<Origin> = [], parties: List<Party> = [], facts: List<Fact> = [] }

pub fn Supply.head(self) -> Int { @origins.sum(origin => origin.head) }

// Where cattle come from, a stop on their way, or the loads that we're asking about.
type Point = origin(site: Size) | stop(Size) | goal

// A way with no limit is a herd that wasn't counted.
data Way { from: Point, to: Point, limit: Int?, load: Size? = none }

pub fn find_supply(
  ledger: Ledger,
  timetable: Timetable,
  is_chosen: [Bool],
  cattle: Cattle,
) -> Supply {
  // Nothing that happened after the day of the last chosen load can matter.
  last = is_chosen.find_last_where(it => it) else return Supply {}
  in_time =
    timetable.stops[..timetable.stops.partition_point(it => it.day <= ledger.loads[last].day)]

  ways = rides(ledger, in_time, timetable.legs, is_chosen, cattle) + waits(ledger, in_time, cattle)
  flow = flow_from_goal(ways, timetable.stops.size)
  Supply {
    origins: origins(ways, flow),
    parties: parties(ways, flow),
    facts: bottlenecks(in_time, flow, cattle),
  }
}

// Once a ranch is cleared it makes grazed cattle and passes on no others, so what it has received
// no longer matters.
fn passes_on(ledger: Ledger, stop: Stop, cattle: Cattle) -> Bool {
  match cattle {
    :grazed => not ledger.may_be_after_clearing(stop.site, stop.day)
    :other => not ledger.is_after_clearing(stop.site, stop.day)
  }
}

fn rides(
  ledger: Ledger,
  stops: [Stop],
  legs: [Leg],
  is_chosen: [Bool],
  cattle: Cattle,
) -> List<Way> {
  var ways = List<Way>()
  for i, load in ledger.loads {
    leg = legs[i]
    start = stops.get(leg.from) else break
    to: Point = if is_chosen[i] { :goal } else { :stop(leg.to) }
    if passes_on(ledger, start, cattle) {
      ways.push(Way { from: :stop(leg.from), to, limit: load.head, load: i })
    } else if cattle == :grazed {
      ways.push(Way { from: :origin(load.from), to, limit: load.head, load: i })
    }
  }

  ways
}

fn waits(ledger: Ledger, stops: [Stop], cattle: Cattle) -> List<Way> {
  var ways = List<Way>()
  for i, stop in stops {
    if not passes_on(ledger, stop, cattle) { continue }
    if stop.is_first and cattle == :other {
      ways.push(Way {
        from: :origin(stop.site),
        to: :stop(i),
        limit: ledger.sites[stop.site].own_herd,
      })
    }

    if stop.next is some(next) {
      ways.push(Way { from: :stop(i), to: :stop(next), limit: stop.herd })
    }
  }

  ways
}

const goal_node = 0
const origin_node = 1

fn node(point: Point) -> Int {
  match point {
    :goal => goal_node
    :origin(_) => origin_node
    :stop(i) => i + 2
  }
}

// The flow runs backward, so that the search only visits stops that lead to the goal.
fn flow_from_goal(ways: [Way], stop_count: Size) -> graph.Flow {
  plenty = 1 + ways.sum(way => if way.to == :goal { way.limit else 0 } else { 0 })
  edges = ways.map(way => (node(way.to), node(way.from)))
  network = graph.Network.from_edges(stop_count + 2, edges) else panic("every point has a node")
  network.max_flow(goal_node, origin_node, ways.map(way => u32(way.limit else plenty)))
}

fn origins(ways: [Way], flow: graph.Flow) -> List<Origin> {
  var shares = List<Origin>()
  for i, way in ways {
    if way.from is :origin(site) { shares.push(Origin { site, head: flow.edge_flows[i] }) }
  }

  by_site(shares)
}

fn parties(ways: [Way], flow: graph.Flow) -> List<Party> {
  var found = List<Party>()
  for i, way in ways {
    if way.load is some(load) and flow.edge_flows[i] > 0 {
      found.push(Party { load, head: flow.edge_flows[i], is_chosen: way.to == :goal })
    }
  }

  found
}

// Adds up each site's shares, and puts the largest first.
pub fn by_site(shares: [Origin]) -> List<Origin> {
  var totals = Map<Size, Int>()
  for share in shares {
    if share.head > 0 { totals.get_or_insert(share.site, 0) += share.head }
  }

  totals.map((site, head) => Origin { site, head }).sorted_by(origin => -origin.head)
}

// A stop has room if more cattle could get from it to the goal. Where a ranch's run of such stops
// ends, it ran out of these cattle. Where a run begins, they already made up its whole herd.
fn bottlenecks(stops: [Stop], flow: graph.Flow, cattle: Cattle) -> List<Fact> {
  rest: Cattle = if cattle == :grazed { :other } else { :grazed }
  var facts = List<Fact>()
  for i, stop in stops {
    has_room = flow.is_source_side[node(:stop(i))]
    next_has_room = stop.next is some(next) and flow.is_source_side[node(:stop(next))]
    if has_room != next_has_room {
      facts.push(Fact {
        site: stop.site,
        day: stop.day,
        cattle: if has_room { cattle } else { rest },
      })
    }
  }

  facts
}
