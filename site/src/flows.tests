import graph
import random

const node_count = 12

test "a supply is as large as std's maximum flow, and has the same narrowest part" (seed: u64) {
  var rng = random.new(seed)
  ways = List.filled_by(40, i => Way {
    from: if rng.below(6) == 0 { :origin(rng.below(3)) } else { :node(rng.below(node_count)) },
    to: rng.below(node_count),
    limit: if i >= 30 and rng.below(2) == 0 { none } else { rng.below(6) },
    load: if i < 30 { i } else { none },
  })

  network = Network(node_count, ways)
  (origin, goal) = (node_count, node_count + 1)
  for _ in 0..5 {
    is_chosen = List.filled_by(30, _ => rng.below(5) == 0)
    edges = ways.map(way => {
      to = if way.load is some(i) and is_chosen[i] { goal } else { way.to }
      (Int(to), Int(if way.from is :node(node) { node } else { origin }))
    })

    flow = (graph.Network.from_edges(node_count + 2, edges)
      else panic("the nodes are in range")).max_flow(
        goal,
        origin,
        ways.map(way => u32(way.limit else 999)),
      )
    supply = network.find_supply(is_chosen)
    expect supply.head() == flow.total and supply.has_room == flow.is_source_side[..goal]
    expect supply.parties.sum(it => if it.is_chosen { it.head } else { 0 }) == flow.total
  }
}

test "a long chain gives all its small herds, up to its narrowest way" {
  var ways: List<Way> = [Way { from: :node(0), to: 100, limit: 999, load: 0 }]
  for i in 0..100 { ways.push(Way { from: :origin(i), to: i, limit: 2 }) }
  for i in 1..100 {
    ways.push(Way { from: :node(i), to: i - 1, limit: if i == 80 { 7 } else { none } })
  }

  supply = Network(101, ways).find_supply([true])
  expect supply.head() == 167 and supply.has_room.count(it => it) == 80
}
