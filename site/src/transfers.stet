// Finds how many cattle of one kind could be brought to some loads together, keeping the stays and
// overloading no truck. It's a maximum flow from load to load, whose narrowest part gives
// fences.stet its best fence. Unlike supply.stet, it doesn't ask what filled the rest of each
// truck.
import graph
import ./ceiling { Cattle }
import ./ledger { Ledger }
import ./supply { Origin, Party, Supply, by_site }

// Sorted by where and when they arrived, the loads that feed any one make a run. A busy ranch would
// have a million such pairs, so the runs are made up of pens. With n loads, pen n + k holds
// `arrivals[k]`, and each pen p below n holds pens 2p and 2p + 1.
pub type Transfers { arrivals: List<Size>, feeding_pens: List<List<Size>> }

pub fn Transfers.new(ledger: Ledger) -> Transfers {
  loads = ledger.loads
  arrivals = List.filled_by(loads.size, i => Size(i)).sorted_by(i => loads[i].to)
  feeding_pens = loads.map(load => {
    stay = ledger.sites[load.from].stay
    first_day = stay.first_arrival(load.day) else loads[0].day
    last_day = stay.last_arrival(load.day)
    pens_holding(
      loads.size
        + arrivals.partition_point(i => (loads[i].to, loads[i].day) < (load.from, first_day)),
      loads.size
        + arrivals.partition_point(i => (loads[i].to, loads[i].day) <= (load.from, last_day)),
    )
  })

  Transfers { arrivals, feeding_pens }
}

fn pens_holding(take start: Size, take end: Size) -> List<Size> {
  var pens = List<Size>()
  while start < end {
    if start % 2 == 1 { pens.push(start) }
    if end % 2 == 1 { pens.push(end - 1) }
    start = (start + 1) / 2
    end /= 2
  }

  pens
}

// A load has room if more cattle could get from its sender to the chosen loads by way of it.
pub data Haul { supply: Supply, has_room: List<Bool> }

pub fn Transfers.find_haul(
  self,
  ledger: Ledger,
  is_chained: [Bool],
  is_chosen: [Bool],
  cattle: Cattle,
) -> Haul {
  var search = Search { cattle, pens: List.filled(2 * ledger.loads.size, none) }
  for i in 0..ledger.loads.size {
    if is_chosen[i] {
      search.add_truck(ledger, is_chained, goal, i, @feeding_pens[i])
    }
  }

  while search.waiting.pop() is some((pen, node)) {
    if pen < @arrivals.size {
      search.add_pen(node, 2 * pen)
      search.add_pen(node, 2 * pen + 1)
    } else {
      i = @arrivals[pen - @arrivals.size]
      if not is_chosen[i] {
        search.add_truck(ledger, is_chained, node, i, @feeding_pens[i])
      }
    }
  }

  search.greatest_haul(ledger.loads.size)
}

const goal = 0
const origin = 1

// All the loads together have no more than two billion head.
const plenty = u32.max_value()

// The network is built backward from the goal, so it only has what leads there. `pens` and `herds`
// give their nodes, and `sources` gives the site of each edge into the origin.
data Search {
  cattle: Cattle,
  pens: List<Size?>,
  herds: Map<Size, Size> = Map(),
  waiting: List<(Size, Size)> = [],
  node_count: Size = 2,
  edges: List<(Int, Int)> = [],
  limits: List<u32> = [],
  trucks: List<Truck> = [],
  sources: List<Source> = [],
}

data Truck { load: Size, edge: Size }
data Source { site: Size, edge: Size }

fn Search.add_truck(
  edit self,
  ledger: Ledger,
  is_chained: [Bool],
  destination: Size,
  position: Size,
  feeding_pens: [Size],
) {
  load = ledger.loads[position]
  own_herd = ledger.sites[load.from].own_herd
  (can_carry, is_source) = match @cattle {
    :grazed => (is_chained[position], ledger.may_be_after_clearing(load.from, load.day))
    :other => (not ledger.is_after_clearing(load.from, load.day), own_herd is none)
  }

  if not can_carry { return }
  @trucks.push(Truck { load: position, edge: @edges.size })
  if is_source {
    @add_source(destination, load.from, load.head)
    return
  }

  ramp = @add_node()
  @add_edge(destination, ramp, u32(load.head))
  for pen in feeding_pens { @add_pen(ramp, pen) }
  if @cattle == :other and own_herd is some(head) { @add_herd(ramp, load.from, head) }
}

fn Search.add_pen(edit self, destination: Size, pen: Size) {
  node = copy @pens[pen] else @add_node()
  if @pens[pen] is none { @waiting.push((pen, node)) }
  @pens[pen] = node
  @add_edge(destination, node, plenty)
}

fn Search.add_herd(edit self, destination: Size, site: Size, head: Int) {
  node = copy @herds.get(site) else @add_node()
  if not @herds.has(site) { @add_source(node, site, head) }
  @herds[site] = node
  @add_edge(destination, node, plenty)
}

fn Search.add_source(edit self, destination: Size, site: Size, head: Int) {
  @sources.push(Source { site, edge: @edges.size })
  @add_edge(destination, origin, u32(head))
}

fn Search.add_node(edit self) -> Size {
  @node_count += 1
  @node_count - 1
}

fn Search.add_edge(edit self, destination: Size, from: Size, limit: u32) {
  @edges.push((destination, from))
  @limits.push(limit)
}

fn Search.greatest_haul(self, load_count: Size) -> Haul {
  network = graph.Network.from_edges(@node_count, @edges) else panic("every node was counted")
  flow = network.max_flow(goal, origin, @limits)

  var has_room = List.filled(load_count, false), parties = List<Party>()
  for truck in @trucks {
    (destination, ramp) = @edges[truck.edge]
    has_room[truck.load] = flow.is_source_side[ramp]
    head = flow.edge_flows[truck.edge]
    if head > 0 {
      parties.push(Party { load: truck.load, head, is_chosen: destination == goal })
    }
  }

  shares = @sources.map(it => Origin { site: it.site, head: flow.edge_flows[it.edge] })
  Haul { supply: Supply { origins: by_site(shares), parties }, has_room }
}
