// Lays out a buyer's supply, with a lane for each site and an arrow for each load.
import ./axis { Axis, Frame }
import ./chains { feeds }
import ./examples { find_example }
import ./ledger { Ledger }
import ./steps { Step }
import ./tracer { Tracer }
import ./trail { Trail }
import ./upstream { find_leads }

const max_lanes = 30
const max_arrows = 100
const max_crowded_steps = 6  // The list shows about so many before it scrolls.

const top = 26
const bottom = 56  // This leaves room for the zoom buttons.
const lane_height = 45
const heading_height = 20
const stay_height = 13
const label_width = 92
const label_rise = 25
const arrow_spacing = 8

pub data Lane { key site: Size, hops: Int, y: Int, begins_group: Bool }

// An arrow bows aside if it would hide another, and has no label if there's no room for one.
pub data Arrow { key position: Size, x: Int, from_y: Int, to_y: Int, bow: Int, label_y: Int? }

// How far the arrow has bowed aside at a height. Its shaft is a parabola.
pub fn Arrow.offset_at(self, y: Int) -> Int {
  2 * @bow * (y - @from_y) * (@to_y - y) / (@to_y - @from_y).pow(2)
}

pub data Timeline {
  axis: Axis,
  lanes: List<Lane>,
  arrows: List<Arrow>,
  hidden_loads: Int,
  hidden_sites: Int,
}

pub fn Timeline.new(tracer: Tracer, trail: Trail, steps: [Step], frame: Frame = :wide) -> Timeline {
  ledger = tracer.ledger
  scale = Axis(ledger, frame)
  in_time = hops_from_buyer(ledger, trail.buyer)

  // A load that came too late is drawn too, to show why it doesn't count.
  var hops = copy in_time, received = List<Size>()
  for position, load in ledger.loads {
    count = in_time.get(load.to) else continue
    received.push(position)
    if not hops.has(load.from) { hops[load.from] = count + 1 }
  }

  is_crowded = hops.size > max_lanes or received.size > max_arrows
  (sites, positions) = if is_crowded {
    first_few(tracer, trail, steps)
  } else {
    (Set.of(hops.keys()), Set.of(received))
  }

  lanes = lay_lanes(ledger, hops, sites)
  var arrows = List<Arrow>()
  for position in received.filter(it => positions.has(it)) {
    load = ledger.loads[position]
    from = lanes.find_where(lane => lane.site == load.from) else panic("it has a lane")
    to = lanes.find_where(lane => lane.site == load.to) else panic("it has a lane")
    arrows.push(lay_arrow(position, scale.x(load.day), lanes, from, to, arrows))
  }

  Timeline {
    axis: scale,
    lanes,
    arrows,
    hidden_loads: received.size - arrows.size,
    hidden_sites: hops.size - lanes.size,
  }
}

pub fn Timeline.height(self) -> Int { (@lanes.last()?.y else top) + bottom }

fn hops_from_buyer(ledger: Ledger, buyer: Size) -> Map<Size, Int> {
  var hops = Map<Size, Int>()
  hops[buyer] = 0
  for position, lead in find_leads(ledger, Trail(buyer)) {
    site = ledger.loads[position].from
    if not hops.has(site) { hops[site] = lead.hops }
  }

  hops
}

// Room goes to the trail, then to the first steps back, and then to their chains. A chain that
// would be cut short waits until the others have had their turn.
fn first_few(tracer: Tracer, trail: Trail, steps: [Step]) -> (Set<Size>, Set<Size>) {
  ledger = tracer.ledger
  first = steps[..min(steps.size, max_crowded_steps)]
  var wanted: List<Size> =
    trail.loads.filter_map(load => ledger.loads.find(load)) + first.map(step => step.position)
  var cut_short = List<Size>()
  for step in first {
    if step.bounds.link() == :unlinked { continue }
    chain = chain_behind(tracer, step.position)
    drawn = what_fits(ledger, trail.buyer, copy wanted + chain).1
    if chain.all(position => drawn.has(position)) { wanted += chain } else { cut_short += chain }
  }

  what_fits(ledger, trail.buyer, wanted + cut_short)
}

// The shortest chain from a linked load back to cleared land. It keeps to the loads of the bound's
// example if there is one, since the head counts may rule out others.
fn chain_behind(tracer: Tracer, last: Size) -> List<Size> {
  ledger = tracer.ledger
  if not tracer.is_after_round_trip[last]
      and find_example(ledger, tracer.find(:load(last)), :grazed) is some(example) {
    return shortest_chain(ledger, last, example.parties.map(party => party.load))
  }

  shortest_chain(ledger, last, List.filled_by(ledger.loads.size, i => Size(i)))
}

fn shortest_chain(ledger: Ledger, last: Size, among: [Size]) -> List<Size> {
  var onward = Map<Size, Size>(), waiting = Deque<Size>()
  waiting.push_back(last)
  while waiting.pop_front() is some(next) {
    load = ledger.loads[next]
    if ledger.may_be_after_clearing(load.from, load.day) {
      var chain: List<Size> = [next]
      while onward.get(chain[0]) is some(nearer) { chain.insert(0, nearer) }
      return chain
    }

    for i in among {
      if i == last or not feeds(ledger, ledger.loads[i], load) or onward.has(i) { continue }
      onward[i] = next
      waiting.push_back(i)
    }
  }

  panic("a linked load has a chain")
}

// Returns the sites and the loads that there's room to draw.
fn what_fits(ledger: Ledger, buyer: Size, wanted: [Size]) -> (Set<Size>, Set<Size>) {
  var sites = Set.of([buyer]), positions = Set<Size>()
  for position in wanted {
    if positions.size == max_arrows { break }
    load = ledger.loads[position]
    if sites.has(load.to) and (sites.has(load.from) or sites.size < max_lanes) {
      sites.add(load.from)
      positions.add(position)
    }
  }

  (sites, positions)
}

fn lay_lanes(ledger: Ledger, hops: Map<Size, Int>, shown: Set<Size>) -> List<Lane> {
  var lanes = List<Lane>(), y = top - heading_height
  for (site, count) in hops.map((site, count) => (site, count)).sorted_by(entry => entry.1) {
    if not shown.has(site) { continue }
    begins_group = lanes.last() is some(above) and above.hops != count
    y += lane_height + (if begins_group { heading_height } else { 0 })
    lanes.push(Lane { site, hops: count, y, begins_group })
    if ledger.sites[site].stay.is_given() { y += stay_height }
  }

  lanes
}

fn lay_arrow(
  position: Size,
  x: Int,
  lanes: [Lane],
  from: Size,
  to: Size,
  earlier: [Arrow],
) -> Arrow {
  crossed = lanes[min(from, to)..=max(from, to)]
  (high, low) = (crossed[0].y, crossed[crossed.size - 1].y)
  hidden = earlier.count(
    other => x - other.x < arrow_spacing
      and min(other.from_y, other.to_y) < low
      and max(other.from_y, other.to_y) > high
  )

  // The label goes in the first free gap between lanes, counting from where the load left.
  gaps = crossed[1..].map(lane => lane.y - label_rise)
  free =
    gaps.filter(y => not earlier.any(other => other.label_y == y and x - other.x < label_width))
  Arrow {
    position,
    x,
    from_y: lanes[from].y,
    to_y: lanes[to].y,
    bow: min(hidden, 4) * 22,
    label_y: if from > to { free.last() } else { free.first() },
  }
}
