import random
import ./helpers { cleared, ledger_of, plant, ranch }
import ./model { Ranch, Trip }
import ./records { Herd, Records }

const buyer = 4

// X was cleared on day 5, and B and C each have 100 head of their own.
fn span(a_herd: Herd?, rows: [(Int, Str, Str, Int)], target: Target) -> (Int, Int) {
  places = [cleared("X", 5), ranch("A", a_herd), ranch("B", 100), ranch("C", 100), plant("P")]
  bounds = Tracer(ledger_of(places, rows)).find(target).bounds
  (bounds.least, bounds.most)
}

test "a load from a cleared ranch depends on the day that it left" {
  rows = [(4, "X", "P", 10), (5, "X", "P", 10), (6, "X", "P", 10)]
  expect [0, 1, 2].map(i => span(0, rows, :load(i))) == [(0, 0), (0, 10), (10, 10)]
}

test "a link is certain only if the other cattle couldn't have filled the load" {
  rows = [(6, "X", "A", 30), (7, "A", "P", 35)]
  expect span(10, rows, :load(1)) == (25, 30)
  expect span(34, rows, :load(1)) == (1, 30)
  expect span(35, rows, :load(1)) == (0, 30)
}

test "a herd that's uncounted, or miscounted, makes nothing certain" {
  rows = [(6, "X", "A", 30), (7, "A", "P", 35)]
  expect span(none, rows, :load(1)) == (0, 30)
  expect span(4, rows, :load(1)) == (0, 30)
}

test "cattle that could have come by either of two ranches are counted once" {
  rows = [
    (6, "X", "A", 10), (7, "A", "B", 20), (8, "A", "C", 20), (9, "B", "P", 50), (9, "C", "P", 50),
  ]

  expect span(90, rows, :load(3)) == (0, 10) and span(90, rows, :load(4)) == (0, 10)
  expect span(90, rows, :deliveries(buyer)) == (0, 10)
}

test "a buyer can be certainly linked though none of its loads is" {
  rows = [(6, "X", "A", 10), (7, "A", "P", 10), (8, "A", "P", 10)]
  expect span(10, rows, :load(1)) == (0, 10) and span(10, rows, :load(2)) == (0, 10)
  expect span(10, rows, :deliveries(buyer)) == (10, 10)
}

test "a ranch that was emptied passes nothing on, though the dates make a chain" {
  rows = [(6, "X", "A", 10), (7, "A", "B", 10), (8, "C", "A", 10), (9, "A", "P", 10)]
  expect span(0, rows, :load(3)) == (0, 0)
}

test "direct and indirect deliveries are told apart" {
  rows = [(6, "X", "A", 30), (7, "A", "P", 35), (8, "X", "P", 7)]
  expect span(10, rows, :direct(buyer)) == (7, 7)
  expect span(10, rows, :indirect(buyer)) == (25, 30)
  expect span(10, rows, :deliveries(buyer)) == (32, 37)
}

test "a buyer with no deliveries has no link" { expect span(0, [], :deliveries(buyer)) == (0, 0) }

fn expect_to_match_model(records: Records) {
  histories = model.all_histories(records)
  is_exact = not model.has_round_trip_in_a_day(records)
  tracer = Tracer(Ledger(records))
  loads = tracer.ledger.loads
  var questions =
    List.filled_by(loads.size, i => (Target.load(i), loads.filter(it => it == loads[i])))
  questions.push((:deliveries(buyer), loads.filter(load => load.to == buyer)))

  for (target, chosen) in questions {
    rows = chosen.filter_map(load => records.shipments.find_where(row => row.id == load.id))
    counts = histories.map(history => rows.sum(row => history[row]))
    finding = tracer.find(target)
    expect counts.all(count => finding.bounds.least <= count <= finding.bounds.most)
    if is_exact {
      expect counts.min() == finding.bounds.least and counts.max() == finding.bounds.most
      expect finding.bounds.most == 0 or finding.is_explained()
    }
  }
}

test "the bounds are the extremes of all that could have happened" (
  ranches: [Ranch; 4],
  trips: List<Trip>,
) {
  expect_to_match_model(model.small_world(ranches, trips))
}

test "the bounds match the model in busy worlds" {
  set_time_limit(120s)
  var rng = random.new(7)
  for _ in 0..1500 { expect_to_match_model(model.busy_world(edit rng)) }
}
