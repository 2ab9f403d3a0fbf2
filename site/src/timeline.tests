import random
import ./helpers { cleared, ledger_of, plant, ranch, staying }
import ./model/worlds {
  Ranch, Trip, busy_world, downhill_world, plant_p, ranch_count, small_world, staying_worlds,
}
import ./records { Place }
import ./steps { rank_steps }
import ./upstream { retrace, route_to }

fn laid_out(ledger: Ledger, trail: Trail) -> Timeline {
  tracer = Tracer(ledger)
  Timeline(tracer, trail, rank_steps(tracer, trail))
}

fn lane_names(ledger: Ledger) -> List<Text> {
  laid_out(ledger, Trail(0)).lanes.map(lane => ledger.sites[lane.site].name)
}

test "lanes go by hops from the buyer, and leave out ranches that never supplied it" {
  ledger = ledger_of(
    [plant("P"), ranch("Far", none), ranch("Near", none), ranch("Late", none), ranch("Else", none)],
    [(1, "Far", "Near", 1), (2, "Near", "P", 1), (3, "Late", "Near", 1), (4, "Near", "Else", 1)],
  )

  timeline = laid_out(ledger, Trail(0))
  expect timeline.lanes.map(lane => "{ledger.sites[lane.site].name} {lane.hops}")
    == ["P 0", "Near 1", "Far 2", "Late 2"]
  expect timeline.arrows.map(arrow => arrow.x) == [210, 455, 700]
}

test "two loads on one day don't hide each other" {
  ledger = ledger_of([plant("P"), ranch("A", none)], [(1, "A", "P", 1), (1, "A", "P", 2)])
  arrows = laid_out(ledger, Trail(0)).arrows
  expect arrows[0].bow != arrows[1].bow and arrows[0].label_y != arrows[1].label_y
}

test "with too many ranches to draw, the one on the trail is kept" {
  names = List.filled_by(40, i => "R{i}")
  var rows = List<(Int, Str, Str, Int)>()
  for name in names { rows.push((1, name, "P", 1)) }
  ledger = ledger_of([plant("P")] + names.map(name => ranch(name, none)), rows)
  timeline = laid_out(ledger, retrace(ledger, 0, ["S39"]))
  expect timeline.lanes.size == 2 and timeline.hidden_loads == 39 and timeline.hidden_sites == 39
  expect timeline.lanes.any(lane => lane.site == 40)
}

test "with too many loads to draw, those from cleared land are kept" {
  var rows: List<(Int, Str, Str, Int)> = [(9, "X", "P", 1)]
  for _ in 0..120 { rows.push((2, "A", "P", 1)) }
  ledger = ledger_of([plant("P"), ranch("A", none), cleared("X", 1)], rows)
  timeline = laid_out(ledger, Trail(0))
  expect timeline.hidden_loads == 115 and timeline.arrows.last()?.position == 120
}

// A hundred unlinked deliveries from Z are added.
fn crowded(ranches: [Place], rows: [(Int, Str, Str, Int)]) -> Ledger {
  ledger_of([plant("P"), ranch("Z", none)] + ranches, rows + List.filled(100, (31, "Z", "P", 1)))
}

test "a crowded timeline passes over a shorter chain that a stay, or the head counts, rule out" {
  a = each(staying(ranch("A", none), none, 5), ranch("A", 0))
  ledger = crowded(
    [cleared("Near", 1), cleared("X", 1), a, ranch("B", none), ranch("Else", none)],
    [
      (3, "Near", "A", 1), (4, "A", "Else", 1), (5, "X", "B", 1), (6, "B", "A", 1),
      (9, "A", "P", 1),
    ],
  )

  expect lane_names(ledger) == ["P", "A", "Z", "B", "X"]
}

test "a chain that's too long to draw doesn't crowd out one that fits" {
  names = List.filled_by(40, i => "R{i}")
  var rows: List<(Int, Str, Str, Int)> = [
    (2, "X", "R39", 9), (3, "R0", "P", 9), (2, "Y", "A", 1), (3, "A", "P", 1),
  ]
  for i in 1..40 { rows.push((2, names[i], names[i - 1], 9)) }
  shown = lane_names(
    crowded(
      [cleared("X", 1), cleared("Y", 1), ranch("A", none)] + names.map(name => ranch(name, none)),
      rows,
    )
  )
  expect shown.size == 30 and shown.has("Y") and shown.has("R25") and not shown.has("X")
}

test "each linked load has a chain to draw, which keeps the stays" (seed: u64) {
  var rng = random.new(seed)
  for records in staying_worlds(edit rng) + [busy_world(edit rng), downhill_world(edit rng)] {
    tracer = Tracer(Ledger(records))
    ledger = tracer.ledger
    for position in 0..ledger.loads.size {
      if tracer.find(:load(position)).bounds.most == 0 { continue }
      chain = chain_behind(tracer, position).map(i => ledger.loads[i])
      first = chain[chain.size - 1]
      expect chain[0] == ledger.loads[position]
        and ledger.may_be_after_clearing(first.from, first.day)
      for i in 1..chain.size { expect feeds(ledger, chain[i], chain[i - 1]) }
    }
  }
}

test "while everything fits, stepping back moves nothing" (
  ranches: [Ranch; ranch_count],
  trips: List<Trip>,
) {
  ledger = Ledger(small_world(ranches, trips))
  at_buyer = laid_out(ledger, Trail(plant_p))
  expect at_buyer.hidden_loads == 0
  for position in 0..ledger.loads.size {
    trail = route_to(ledger, Trail(plant_p), position) else continue
    expect laid_out(ledger, trail) == at_buyer
  }
}
