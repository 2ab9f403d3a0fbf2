// Lays out a buyer's supply, with a lane for each site and an arrow for each load.
import ./axis { Axis }
import ./ledger { Ledger }
import ./trail { Trail }
import ./upstream { find_leads }

pub const max_lanes = 30

const top = 26
const lane_height = 45
const heading_height = 20
const label_width = 92
const label_rise = 25
const arrow_spacing = 8

pub data Lane { key site: Size, hops: Int, y: Int, begins_group: Bool }

// An arrow bows aside if it would hide another, and has no label if there's no room for one.
pub data Arrow { key position: Size, x: Int, from_y: Int, to_y: Int, bow: Int, label_y: Int? }

pub data Timeline { axis: Axis, lanes: List<Lane>, arrows: List<Arrow>, hidden_lanes: Int }

pub fn Timeline.new(ledger: Ledger, trail: Trail) -> Timeline {
  scale = Axis(ledger)
  in_time = hops_from_buyer(ledger, trail.buyer)

  // A ranch whose cattle came too late is drawn too, to show why it doesn't count.
  var hops = copy in_time
  for load in ledger.loads {
    if in_time.get(load.to) is some(count) and not hops.has(load.from) {
      hops[load.from] = count + 1
    }
  }

  lanes = lay_lanes(hops, sites_to_show(ledger, trail, hops.keys()))
  var arrows = List<Arrow>()
  for position, load in ledger.loads {
    if not in_time.has(load.to) { continue }
    from = lanes.find_where(lane => lane.site == load.from) else continue
    to = lanes.find_where(lane => lane.site == load.to) else continue
    arrows.push(lay_arrow(position, scale.x(load.day), lanes, from, to, arrows))
  }

  Timeline { axis: scale, lanes, arrows, hidden_lanes: hops.size - lanes.size }
}

pub fn Timeline.height(self) -> Int { (@lanes.last()?.y else top) + lane_height }

fn hops_from_buyer(ledger: Ledger, buyer: Size) -> Map<Size, Int> {
  var hops = Map<Size, Int>()
  hops[buyer] = 0
  for position, lead in find_leads(ledger, Trail(buyer)) {
    site = ledger.loads[position].from
    if not hops.has(site) { hops[site] = lead.hops }
  }

  hops
}

// If there are too many to draw, the trail comes first, and then what's nearest to its end.
fn sites_to_show(ledger: Ledger, trail: Trail, sites: [Size]) -> Set<Size> {
  further_back = find_leads(ledger, trail).keys().map(position => ledger.loads[position].from)
  var shown = Set.of([trail.buyer])
  for site in trail.loads.map(load => load.from) + further_back + sites {
    if shown.size < max_lanes { shown.add(site) }
  }

  shown
}

fn lay_lanes(hops: Map<Size, Int>, shown: Set<Size>) -> List<Lane> {
  var lanes = List<Lane>(), y = top - heading_height
  for (site, count) in hops.map((site, count) => (site, count)).sorted_by(entry => entry.1) {
    if not shown.has(site) { continue }
    begins_group = lanes.last() is some(above) and above.hops != count
    y += lane_height + (if begins_group { heading_height } else { 0 })
    lanes.push(Lane { site, hops: count, y, begins_group })
  }

  lanes
}

fn lay_arrow(
  position: Size,
  x: Int,
  lanes: [Lane],
  from: Size,
  to: Size,
  earlier: [Arrow],
) -> Arrow {
  crossed = lanes[min(from, to)..=max(from, to)]
  (high, low) = (crossed[0].y, crossed[crossed.size - 1].y)
  hidden = earlier.count(
    other => x - other.x < arrow_spacing
      and min(other.from_y, other.to_y) < low
      and max(other.from_y, other.to_y) > high
  )

  // The label goes in the first free gap between lanes, counting from where the load left.
  gaps = crossed[1..].map(lane => lane.y - label_rise)
  free =
    gaps.filter(y => not earlier.any(other => other.label_y == y and x - other.x < label_width))
  Arrow {
    position,
    x,
    from_y: lanes[from].y,
    to_y: lanes[to].y,
    bow: min(hidden, 4) * 22,
    label_y: if from > to { free.last() } else { free.first() },
  }
}
