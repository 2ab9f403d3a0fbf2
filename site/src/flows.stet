// The most cattle that can get along some ways to some loads, as a maximum flow. A list of steps
// asks about each of its loads, and std's flow would spend most of that time setting up. So this
// network is built once, and a search runs backward from its loads, and only as far as it has to.

// A way leads from a node, or from where cattle of the kind begin. It has no limit if nobody
// counted them, and it's a truck if it has a load.
pub type Point = origin(site: Size) | node(Size)
pub data Way { from: Point, to: Size, limit: Int? = none, load: Size? = none }

pub data Origin { key site: Size, head: Int }

// The cattle that a supply puts on one load. Their journey ends there if it's one of the chosen.
pub data Party { load: Size, head: Int, is_chosen: Bool }

// `origins` and `parties` are one way in which the most could have come. There may be others. A
// node has room if more cattle could get from it to the chosen loads.
pub data Supply { origins: List<Origin>, parties: List<Party>, has_room: List<Bool> }

pub fn Supply.head(self) -> Int { @origins.sum(origin => origin.head) }

// Move 2w asks way w for more cattle, and move 2w + 1 gives some back. `moves` has those that start
// at each node, and `ends` and `spare` have an entry for each move. All the origins share the last
// node.
pub type Network {
  moves: List<List<Size>>,
  ends: List<Size>,
  spare: List<i32>,
  trucks: List<Truck>,
  sources: List<Source>,
}

data Truck { load: Size, move: Size }
data Source { site: Size, move: Size }

pub fn Network.new(node_count: Size, ways: [Way]) -> Network {
  plenty = 1 + ways.sum(way => if way.load is none { 0 } else { way.limit else 0 })
  moves = List.filled(node_count + 1, List<Size>())
  var network = Network { moves, ends: [], spare: [], trucks: [], sources: [] }
  for way in ways {
    move = network.ends.size
    from = if way.from is :node(node) { node } else { node_count }
    network.moves[way.to].push(move)
    network.moves[from].push(move + 1)
    network.ends += [from, way.to]
    network.spare += [i32(way.limit else plenty), 0]
    if way.load is some(load) { network.trucks.push(Truck { load, move }) }
    if way.from is :origin(site) { network.sources.push(Source { site, move }) }
  }

  network
}

// A chosen truck, with the room that's left on it.
data Order { move: Size, wanted: i32 }

// A round of the search draws on the nearest origins, which make the plainest example. A long chain
// of small herds would take a round for each, so the later rounds draw on them all.
type Reach = nearest | all

const near_rounds = 30
const any_depth = -1

// This is Dinic's algorithm.
pub fn Network.find_supply(self, is_chosen: [Bool]) -> Supply {
  var spare = copy @spare, orders = List<Order>()
  for truck in @trucks {
    if not is_chosen[truck.load] { continue }
    orders.push(Order { move: truck.move, wanted: replace(edit spare[truck.move], 0) })
  }

  var rounds = 0, depths = @depths_behind(orders, spare, :nearest)
  while depths[@origin()] != 0 {
    var tried = List.filled(depths.size, i32(0))
    for edit order in orders {
      order.wanted -= @fetch(order, edit spare, depths, edit tried)
    }

    rounds += 1
    depths = @depths_behind(orders, spare, if rounds < near_rounds { :nearest } else { :all })
  }

  for order in orders { spare[order.move + 1] = @spare[order.move] - order.wanted }
  Supply {
    origins: @origins(spare),
    parties: @parties(spare, is_chosen),
    has_room: depths.map(depth => depth > 0),
  }
}

fn Network.origin(self) -> Size { @moves.size - 1 }

// How many moves each node is from an unfilled order, or 0 if it wasn't reached.
fn Network.depths_behind(self, orders: [Order], spare: [i32], reach: Reach) -> List<i32> {
  var depths = List.filled(@moves.size, i32(0)), reached = List<Size>(), done = 0
  for order in orders {
    node = @ends[order.move]
    if order.wanted == 0 or depths[node] > 0 { continue }
    depths[node] = 1
    reached.push(node)
  }

  origin = @origin()
  while done < reached.size and (depths[origin] == 0 or reach == :all) {
    node = reached[done]
    done += 1
    if node == origin { continue }
    for move in @moves[node] {
      if spare[move] == 0 or depths[@ends[move]] > 0 { continue }
      depths[@ends[move]] = depths[node] + 1
      reached.push(@ends[move])
    }
  }

  if reach == :all and depths[origin] > 0 { depths[origin] = any_depth }
  depths
}

// A node on a path, with how many head it was asked for and how many it has found.
data Call { node: Size, asked: i32, found: i32 = 0 }

// Brings all that it can by paths that get deeper at each move. `tried` gives each node's next
// move.
fn Network.fetch(
  self,
  order: Order,
  edit spare: List<i32>,
  depths: [i32],
  edit tried: List<i32>,
) -> i32 {
  origin = @origin()
  var callers = List<Call>(), call = Call { node: @ends[order.move], asked: order.wanted }
  loop {
    node = call.node
    if node == origin { call.found = call.asked }
    if call.found < call.asked and tried[node] < @moves[node].size {
      move = @moves[node][tried[node]]
      depth = depths[@ends[move]]
      if spare[move] > 0 and (depth == depths[node] + 1 or depth == any_depth) {
        next = Call { node: @ends[move], asked: min(call.asked - call.found, spare[move]) }
        callers.push(replace(edit call, next))
      } else {
        tried[node] += 1
      }
    } else {
      Call { asked, found, .. } = copy call
      call = callers.pop() else return found
      move = @moves[call.node][tried[call.node]]
      spare[move] -= found
      spare[opposite(move)] += found
      call.found += found
      if found < asked { tried[call.node] += 1 }
    }
  }
}

fn opposite(move: Size) -> Size {
  if move % 2 == 0 { move + 1 } else { move - 1 }
}

fn Network.origins(self, spare: [i32]) -> List<Origin> {
  var totals = Map<Size, Int>()
  for source in @sources {
    head = spare[source.move + 1]
    if head > 0 { totals.get_or_insert(source.site, 0) += head }
  }

  totals.map((site, head) => Origin { site, head }).sorted_by(origin => -origin.head)
}

fn Network.parties(self, spare: [i32], is_chosen: [Bool]) -> List<Party> {
  var found = List<Party>()
  for truck in @trucks {
    head = spare[truck.move + 1]
    if head > 0 {
      found.push(Party { load: truck.load, head, is_chosen: is_chosen[truck.load] })
    }
  }

  found
}
