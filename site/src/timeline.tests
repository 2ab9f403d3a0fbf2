import ./helpers { ledger_of, plant, ranch }
import ./upstream { retrace }

test "lanes go by hops from the buyer, and leave out ranches that never supplied it" {
  ledger = ledger_of(
    [plant("P"), ranch("Far", none), ranch("Near", none), ranch("Late", none), ranch("Else", none)],
    [(1, "Far", "Near", 1), (2, "Near", "P", 1), (3, "Late", "Near", 1), (4, "Near", "Else", 1)],
  )

  timeline = Timeline(ledger, Trail(0))
  expect timeline.lanes.map(lane => "{ledger.sites[lane.site].name} {lane.hops}")
    == ["P 0", "Near 1", "Far 2", "Late 2"]
  expect timeline.arrows.map(arrow => arrow.x) == [210, 455, 700]
}

test "two loads on one day don't hide each other" {
  ledger = ledger_of([plant("P"), ranch("A", none)], [(1, "A", "P", 1), (1, "A", "P", 2)])
  arrows = Timeline(ledger, Trail(0)).arrows
  expect arrows[0].bow != arrows[1].bow and arrows[0].label_y != arrows[1].label_y
}

test "with too many ranches to draw, the one on the trail is kept" {
  names = List.filled_by(40, i => "R{i}")
  var rows = List<(Int, Str, Str, Int)>()
  for name in names { rows.push((1, name, "P", 1)) }
  ledger = ledger_of([plant("P")] + names.map(name => ranch(name, none)), rows)
  timeline = Timeline(ledger, retrace(ledger, 0, ["S39"]))
  expect timeline.lanes.size == 30 and timeline.hidden_lanes == 11
  expect timeline.lanes.any(lane => lane.site == 40)
}
