import ./chains { find_chained }
import ./helpers { cleared, ledger_of, plant, ranch }
import ./model { Ranch, Trip }
import ./upstream { retrace, route_to }

test "lanes go by hops from the buyer, and leave out ranches that never supplied it" {
  ledger = ledger_of(
    [plant("P"), ranch("Far", none), ranch("Near", none), ranch("Late", none), ranch("Else", none)],
    [(1, "Far", "Near", 1), (2, "Near", "P", 1), (3, "Late", "Near", 1), (4, "Near", "Else", 1)],
  )

  timeline = Timeline(ledger, find_chained(ledger), Trail(0))
  expect timeline.lanes.map(lane => "{ledger.sites[lane.site].name} {lane.hops}")
    == ["P 0", "Near 1", "Far 2", "Late 2"]
  expect timeline.arrows.map(arrow => arrow.x) == [210, 455, 700]
}

test "two loads on one day don't hide each other" {
  ledger = ledger_of([plant("P"), ranch("A", none)], [(1, "A", "P", 1), (1, "A", "P", 2)])
  arrows = Timeline(ledger, find_chained(ledger), Trail(0)).arrows
  expect arrows[0].bow != arrows[1].bow and arrows[0].label_y != arrows[1].label_y
}

test "with too many ranches to draw, the one on the trail is kept" {
  names = List.filled_by(40, i => "R{i}")
  var rows = List<(Int, Str, Str, Int)>()
  for name in names { rows.push((1, name, "P", 1)) }
  ledger = ledger_of([plant("P")] + names.map(name => ranch(name, none)), rows)
  timeline = Timeline(ledger, find_chained(ledger), retrace(ledger, 0, ["S39"]))
  expect timeline.lanes.size == 30 and timeline.hidden_loads == 11
  expect timeline.lanes.any(lane => lane.site == 40)
}

test "with too many loads to draw, those from cleared land are kept" {
  var rows: List<(Int, Str, Str, Int)> = [(9, "X", "P", 1)]
  for _ in 0..120 { rows.push((2, "A", "P", 1)) }
  ledger = ledger_of([plant("P"), ranch("A", none), cleared("X", 1)], rows)
  timeline = Timeline(ledger, find_chained(ledger), Trail(0))
  expect timeline.hidden_loads == 21 and timeline.arrows.last()?.position == 120
}

test "while everything fits, stepping back moves nothing" (ranches: [Ranch; 4], trips: List<Trip>) {
  ledger = Ledger(model.small_world(ranches, trips))
  at_buyer = Timeline(ledger, find_chained(ledger), Trail(4))
  expect at_buyer.hidden_loads == 0
  for position in 0..ledger.loads.size {
    trail = route_to(ledger, Trail(4), position) else continue
    expect Timeline(ledger, find_chained(ledger), trail) == at_buyer
  }
}
