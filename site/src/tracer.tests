import random
import ./cases { fattener, four_deliveries, homecoming, in_2024 }
import ./helpers {
  all_bounds, cleared, cleared_in, is_explained, ledger_of, plant, ranch, staying, without_stays,
}
import ./model/comparison { all_targets, expect_to_fit_model, promised_tightness }
import ./model/worlds {
  Ranch, Trip, busy_world, plant_p, plant_q, ranch_count, small_world, staying_worlds, with_periods,
  with_stays,
}
import ./records { Herd, Place, Records }

const buyer = 4

// X was cleared on day 5, and B and C each have 100 head of their own.
fn span(a_herd: Herd?, rows: [(Int, Str, Str, Int)], target: Target) -> (Int, Int) {
  places = [cleared("X", 5), ranch("A", a_herd), ranch("B", 100), ranch("C", 100), plant("P")]
  bounds = Tracer(ledger_of(places, rows)).find(target).bounds
  (bounds.least, bounds.most)
}

test "a load from a cleared ranch depends on the day that it left" {
  rows = [(4, "X", "P", 10), (5, "X", "P", 10), (6, "X", "P", 10)]
  expect [0, 1, 2].map(i => span(0, rows, :load(i))) == [(0, 0), (0, 10), (10, 10)]
}

test "a link is certain only if the other cattle couldn't have filled the load" {
  rows = [(6, "X", "A", 30), (7, "A", "P", 35)]
  expect span(10, rows, :load(1)) == (25, 30)
  expect span(34, rows, :load(1)) == (1, 30)
  expect span(35, rows, :load(1)) == (0, 30)
}

test "a herd that's uncounted, or miscounted, makes nothing certain" {
  rows = [(6, "X", "A", 30), (7, "A", "P", 35)]
  expect span(none, rows, :load(1)) == (0, 30)
  expect span(4, rows, :load(1)) == (0, 30)
}

test "cattle that could have come by either of two ranches are counted once" {
  rows = [
    (6, "X", "A", 10), (7, "A", "B", 20), (8, "A", "C", 20), (9, "B", "P", 50), (9, "C", "P", 50),
  ]

  expect span(90, rows, :load(3)) == (0, 10) and span(90, rows, :load(4)) == (0, 10)
  expect span(90, rows, :deliveries(buyer)) == (0, 10)
}

test "a buyer can be certainly linked though none of its loads is" {
  rows = [(6, "X", "A", 10), (7, "A", "P", 10), (8, "A", "P", 10)]
  expect span(10, rows, :load(1)) == (0, 10) and span(10, rows, :load(2)) == (0, 10)
  expect span(10, rows, :deliveries(buyer)) == (10, 10)
}

test "a ranch that was emptied passes nothing on, though the dates make a chain" {
  rows = [(6, "X", "A", 10), (7, "A", "B", 10), (8, "C", "A", 10), (9, "A", "P", 10)]
  expect span(0, rows, :load(3)) == (0, 0)
}

test "direct and indirect deliveries are told apart" {
  rows = [(6, "X", "A", 30), (7, "A", "P", 35), (8, "X", "P", 7)]
  expect span(10, rows, :direct(buyer)) == (7, 7)
  expect span(10, rows, :indirect(buyer)) == (25, 30)
  expect span(10, rows, :deliveries(buyer)) == (32, 37)
}

test "a buyer with no deliveries has no link" { expect span(0, [], :deliveries(buyer)) == (0, 0) }

fn expect_true_findings(records: Records) {
  tracer = Tracer(Ledger(records))
  findings = all_targets(records).map(target => (target, tracer.find(target)))
  answers = findings.map(((target, finding)) => (target, finding.bounds))
  expect_to_fit_model(records, tracer.ledger, answers)
  if promised_tightness(records) != :exact { return }
  for (_, finding) in findings {
    expect finding.bounds.most == 0 or is_explained(tracer.ledger, finding)
  }
}

test "the bounds are the extremes of all that could have happened" (
  ranches: [Ranch; ranch_count],
  trips: List<Trip>,
) {
  expect_true_findings(small_world(ranches, trips))
}

test "the bounds match the model in busy worlds" {
  set_time_limit(120s)
  var rng = random.new(7)
  for _ in 0..1500 { expect_true_findings(busy_world(edit rng)) }
}

test "the bounds match the model where a clearing is only known to a month or a year" (
  ranches: [Ranch; ranch_count],
  trips: List<Trip>,
  seed: u64,
) {
  set_time_limit(5m)
  var rng = random.new(seed)
  expect_true_findings(with_periods(small_world(ranches, trips), edit rng))
}

fn total(records: Records) -> Text {
  bounds = Tracer(Ledger(records)).find(:deliveries(0)).bounds
  "{bounds.link().label}, {bounds.share()}"
}

fn spans(records: Records) -> List<Text> {
  all_bounds(records)[..records.shipments.size].map(bounds => bounds.span())
}

test "a load that left within a clearing's month or year is possible, and not certain" {
  rows = ["01-31", "02-01", "02-15", "02-29", "03-01", "12-31"].map(date => (date, "Y", "P", 10))
  for (date, expected) in [
    ("2024-02", "0 0–10 0–10 0–10 10 10"),
    ("2024", "0–10 0–10 0–10 0–10 0–10 0–10"),
    ("2023", "10 10 10 10 10 10"),
    ("2025", "0 0 0 0 0 0"),
  ] {
    expect spans(in_2024([cleared_in("Y", date)], rows)).join(" ") == expected
  }
}

// Whether or not Y's own ten had grazed when they left, they were gone.
test "within a clearing's month, the head counts can still make a link certain" {
  records = in_2024(
    [Place { ..cleared_in("Y", "2024-02"), own_herd: 10 }, ranch("B", none)],
    [("02-05", "Y", "B", 10), ("02-10", "X", "Y", 10), ("02-15", "Y", "P", 10)],
  )

  expect spans(records) == ["0–10", "10", "10"]
}

test "a delivery is linked only within the stays, both of whose ends count" {
  expect spans(four_deliveries(30, 90)) == ["40", "0", "0–10", "0–10", "0"]
  expect total(four_deliveries(30, 90)) == "Possible, 0–20 of 40"
  expect total(four_deliveries(30, none)) == "Possible, 0–30 of 40"
  expect total(four_deliveries(none, 90)) == "Possible, 0–30 of 40"
  expect total(four_deliveries(none, none)) == "Possible, 0–40 of 40"
}

test "stays that rule out the other cattle make a link certain, unless they're contradicted" {
  expect total(fattener(30)) == "Certain, 25–30 of 30"
  expect total(without_stays(fattener(30))) == "Possible, 0–30 of 30"
  expect total(fattener(45)) == "Certain, 40 of 45"
  expect total(fattener(46)) == "Possible, 0–40 of 46"
}

test "cattle that could keep their stays by either of two ways are counted once" {
  records = in_2024(
    [staying(ranch("R", none), 100, 200), staying(ranch("F", none), 30, 120)],
    [
      ("01-01", "X", "R", 20), ("05-01", "R", "F", 60), ("06-01", "X", "R", 100),
      ("07-01", "R", "F", 60), ("08-10", "F", "P", 50), ("08-20", "F", "P", 50),
    ],
  )

  expect spans(records) == ["20", "0–20", "100", "0–20", "0–20", "0–20"]
  expect total(records) == "Possible, 0–20 of 100"
  expect total(without_stays(records)) == "Possible, 0–80 of 100"
}

test "own cattle that have left are gone, and come back as arrivals" {
  expect total(homecoming("07-31")) == "Certain, 10 of 10"
  expect total(homecoming("08-01")) == "Possible, 0–10 of 10"
}

test "with stays, the bounds hold all that could have happened, and no more than could be brought" {
  set_time_limit(240s)
  var rng = random.new(31)
  for _ in 0..300 {
    for records in staying_worlds(edit rng) { expect_true_findings(records) }
  }
}

test "with stays, the bounds fit the model wherever the clearings are" (
  ranches: [Ranch; ranch_count],
  trips: List<Trip>,
  seed: u64,
) {
  set_time_limit(5m)
  var rng = random.new(seed)
  expect_true_findings(with_stays(small_world(ranches, trips), edit rng))
}

test "with stays, the bounds fit the model where a clearing is only known to a month or a year" {
  set_time_limit(240s)
  var rng = random.new(47)
  for _ in 0..150 {
    for records in staying_worlds(edit rng) {
      expect_true_findings(with_periods(records, edit rng))
    }
  }
}

fn bounds_by_target(records: Records) -> List<Bounds> {
  tracer = Tracer(Ledger(records))
  all_targets(records).map(target => tracer.find(target).bounds)
}

test "no stay widens a bound, alone or with others, unless it gets a ranch reported" {
  set_time_limit(120s)
  var rng = random.new(37), narrowed = 0
  for _ in 0..1000 {
    for records in staying_worlds(edit rng) {
      var looser = copy records
      edit place = looser.places[rng.below(ranch_count)]
      if rng.below(2) == 0 { place.shortest_stay = none } else { place.longest_stay = none }

      for before in [looser, without_stays(records)] {
        reported = Ledger(before).reported_sites()
        if not Ledger(records).reported_sites().keys().all(site => reported.has(site)) { continue }
        (wide, narrow) = (bounds_by_target(before), bounds_by_target(records))
        for i, it in narrow { expect wide[i].least <= it.least and it.most <= wide[i].most }
        if wide != narrow { narrowed += 1 }
      }
    }
  }

  expect narrowed >= 100
}
