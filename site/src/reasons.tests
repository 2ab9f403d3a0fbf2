import random
import ./cases { fattener, in_2024, long_cleared }
import ./helpers { cleared, cleared_in, is_explained, ledger_of, plant, ranch, staying }
import ./model/comparison { rows_of }
import ./model/ground_rules { as_trusted }
import ./model/plays { Lot, all_plays }
import ./model/truck_orders { has_round_trip_in_a_day }
import ./model/worlds {
  Ranch, Trip, busy_world, downhill_world, plant_p, plant_q, ranch_count, small_world,
  staying_worlds, with_periods, with_stays,
}
import ./records { Place, Records }

fn last_answers(rows: [(Int, Str, Str, Int)]) -> List<Text> {
  tracer = Tracer(ledger_of([cleared("X", 5), ranch("A", 0), ranch("B", 9)], rows))
  last = rows.size - 1
  load_reasons(tracer, last, tracer.find(:load(last))).map(reason => reason.answer)
}

test "only a certain link is put as a fact" {
  expect verdict(Bounds(0, 0, 9)) == "The records link none of these 9 head to cleared land."
  expect verdict(Bounds(0, 9, 9))
    == "Up to 9 of these 9 head could have grazed on cleared land, but perhaps none did."
  expect verdict(Bounds(2, 2, 9)) == "Exactly 2 of these 9 head grazed on cleared land."
  expect verdict(Bounds(1, 4, 9))
    == "At least 1 of these 9 head grazed on cleared land, and up to 4 could have."
}

test "leaving on the clearing day is explained as a doubt" {
  expect last_answers([(5, "X", "A", 3)]) == [
    "X was cleared on 5 Jan 2025. They left the same day, and the records don't say which came first.",
    "All 3 could have stayed off cleared land: for example, 3 raised at X (whose herd size is unknown).",
    "That many could have come from cleared land in time: for example, 3 from X.",
  ]
}

test "a month or a year is explained with no count of days" {
  unsure = "and the records don't say which came first."
  for (cleared_on, left, answer) in [
    ("2024-02", "01-31", "in Feb 2024. They had left earlier, so that doesn't count."),
    ("2024-02", "02-01", "in Feb 2024. They left the same month, {unsure}"),
    ("2024-02", "02-29", "in Feb 2024. They left the same month, {unsure}"),
    ("2024-02", "03-01", "in Feb 2024. They left later."),
    ("2024", "12-31", "in 2024. They left the same year, {unsure}"),
    ("2023", "01-01", "in 2023. They left later."),
    ("2024-02-01", "01-31", "on 1 Feb 2024. They had left 1 day earlier, so that doesn't count."),
  ] {
    tracer = Tracer(Ledger(in_2024([cleared_in("Y", cleared_on)], [(left, "Y", "P", 3)])))
    expect load_reasons(tracer, 0, tracer.find(:load(0)))[0].answer == "Y was cleared {answer}"
  }
}

test "a ranch with no other cattle is explained" {
  expect last_answers([(6, "X", "A", 3), (7, "A", "B", 2)])[0]
    == "No cattle that had stayed off cleared land were there to be shipped."
}

test "bounds that a round trip has widened say so" {
  expect last_answers([(6, "X", "B", 1), (7, "B", "A", 5), (7, "A", "B", 5)]) == [round_trip]
}

// X is empty, so B's truck had to go first. The page once gave "1 from X" as an example for it.
test "no example has cattle leave on a truck that had to go before they came" {
  tracer = Tracer(
    ledger_of(
      [Place { ..cleared("X", 5), own_herd: 0 }, ranch("B", 9)],
      [(7, "X", "B", 1), (7, "B", "X", 1)],
    )
  )
  expect load_reasons(tracer, 1, tracer.find(:load(1))).map(reason => reason.answer) == [round_trip]
}

test "after a round trip, a certain link is still explained, but with no example" {
  swap = [(6, "X", "B", 4), (7, "B", "A", 5), (7, "A", "B", 5)]
  limit = "No more than 9 could have stayed off cleared land."
  expect last_answers(swap + [(8, "B", "A", 11)]) == [limit, round_trip]
  expect last_answers(swap + [(8, "B", "A", 13)]) == [limit]
}

test "a buyer gets no example if even one of its deliveries follows a round trip" {
  tracer = Tracer(
    ledger_of(
      [cleared("X", 5), ranch("A", 0), ranch("B", 9), plant("P")],
      [(4, "X", "P", 1), (6, "X", "B", 1), (7, "B", "A", 5), (7, "A", "B", 5), (8, "B", "P", 1)],
    )
  )

  reasons = buyer_reasons(tracer, 3, tracer.find(:deliveries(3)))
  expect reasons.map(reason => reason.answer) == [round_trip]
}

expect listed(["a", "b", "c", "d"]) == "a, b, c and d"
expect listed(["a", "b", "c", "d", "e"]) == "a, b, c and the rest elsewhere"

// Reads "for example, 2 from A and 1 from C" as [2, 0, 1, 0], where `link` is "from".
fn named_in(answer: Str, link: Str) -> [Int; ranch_count]? {
  example = try answer.cut_text("for example, ").1
  var counts = [0; ranch_count]
  for ranch, name in ["A", "B", "C", "D"] {
    (before, some(_)) = example.cut_text(" {link} {name}") else continue
    counts[ranch] = before.split(' ').list().last()?.to_int() else panic("a number comes first")
  }

  if counts.sum() > 0 { counts } else { none }
}

// Each of `outcomes` is all the cattle that the shipments held, in one play.
fn expect_true_examples(records: Records, reasons: [Reason], outcomes: [Lot]) {
  for reason in reasons {
    if named_in(reason.answer, "from") is some(named) {
      expect outcomes.any(lot => lot.grazed_at == named)
      expect outcomes.all(lot => lot.grazed_at.sum() <= named.sum())
      expect reason.question == "Why up to {named.sum()}?"
    } else if named_in(reason.answer, "raised at") is some(named) {
      expect outcomes.any(lot => lot.raised_at == named)
      expect outcomes.all(lot => lot.raised_at.sum() <= named.sum())
      expect reason.answer.contains(" {named.sum()} could have stayed off")
    } else {
      expect not reason.answer.contains("for example")
      expect reason.answer != round_trip or has_round_trip_in_a_day(records)
    }
  }
}

fn outcomes(plays: [List<Lot>], rows: [Size]) -> List<Lot> {
  plays.map(play => {
    var all = Lot {}
    for row in rows { all.add(play[row]) }
    all
  })
}

fn expect_true_reasons(records: Records) {
  plays = all_plays(records)
  tracer = Tracer(Ledger(records))
  for position in 0..tracer.ledger.loads.size {
    reasons = load_reasons(tracer, position, tracer.find(:load(position)))
    rows = rows_of(records, tracer.ledger, :load(position))
    expect_true_examples(records, reasons, outcomes(plays, rows))
  }

  for site in [plant_p, plant_q] {
    reasons = buyer_reasons(tracer, site, tracer.find(:deliveries(site)))
    rows = rows_of(records, tracer.ledger, :deliveries(site))
    expect_true_examples(records, reasons, outcomes(plays, rows))
  }
}

test "the ranches that an example names could all have supplied that many at once" (
  ranches: [Ranch; ranch_count],
  trips: List<Trip>,
) {
  set_time_limit(5m)
  expect_true_reasons(small_world(ranches, trips))
}

test "the examples are true of long chains" {
  set_time_limit(120s)
  var rng = random.new(13)
  for _ in 0..2000 { expect_true_reasons(downhill_world(edit rng)) }
}

test "the examples are true of busy worlds" {
  set_time_limit(120s)
  var rng = random.new(17)
  for _ in 0..2000 { expect_true_reasons(busy_world(edit rng)) }
}

test "the examples are true where a clearing is only known to a month or a year" {
  set_time_limit(240s)
  var rng = random.new(53)
  for _ in 0..1000 {
    records = with_periods(downhill_world(edit rng), edit rng)
    expect_true_reasons(records)
    expect_true_reasons(as_trusted(with_stays(records, edit rng)))
  }
}

fn delivery_answers(records: Records) -> List<Text> {
  tracer = Tracer(Ledger(records))
  buyer_reasons(tracer, 0, tracer.find(:deliveries(0))).map(reason => reason.answer)
}

test "an example leaves out the cattle that came too early or too late" {
  expect delivery_answers(fattener(30)) == [
    "No more than 5 could have stayed off cleared land: for example, 5 raised at F.",
    "That many could have come from cleared land in time: for example, 30 from X.",
  ]
}

// Only the first lot has stayed long enough to go to B, so P's must be the second.
test "an example never names cattle that the stays needed for another truck" {
  (first, second) = each(("X", "Y"), ("Y", "X"))
  records = in_2024(
    [long_cleared("Y"), staying(ranch("A", 0), 10, 30), ranch("B", none)],
    [
      ("01-01", first, "A", 10),
      ("01-09", second, "A", 10),
      ("01-13", "A", "B", 10),
      ("01-26", "A", "P", 10),
    ],
  )

  expect not delivery_answers(records).any(answer => answer.contains("from {first}"))
}

test "the examples are true of worlds with stays, and most bounds have one" {
  set_time_limit(240s)
  var rng = random.new(41), linked = 0, explained = 0
  for _ in 0..1000 {
    records = as_trusted(with_stays(downhill_world(edit rng), edit rng))
    expect_true_reasons(records)

    tracer = Tracer(Ledger(records))
    finding = tracer.find(:indirect(plant_p))
    if finding.bounds.most == 0 { continue }
    linked += 1
    if is_explained(tracer.ledger, finding) { explained += 1 }
  }

  expect linked >= 100 and explained * 10 >= linked * 9
  for _ in 0..200 {
    for records in staying_worlds(edit rng) { expect_true_reasons(as_trusted(records)) }
  }
}
