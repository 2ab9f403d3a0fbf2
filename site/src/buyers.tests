import random
import ./helpers { cleared, ledger_of, plant, ranch }
import ./ledger { Ledger }
import ./model/comparison { expect_to_fit_model }
import ./model/worlds { Ranch, Trip, downhill_world, ranch_count, small_world, with_periods }
import ./records { Records }
import ./tracer { Target }

fn cards(ledger: Ledger) -> List<Text> {
  rank_buyers(Tracer(ledger))
    .map(it => "{it.name}: {it.direct.share()} + {it.indirect.share()} = {it.total.share()}")
}

test "either of two buyers could have had a supplier's grazed cattle, so neither is certain" {
  ledger = ledger_of(
    [cleared("X", 5), ranch("A", 10), plant("P"), plant("Q")],
    [(6, "X", "A", 10), (7, "A", "P", 10), (8, "A", "Q", 10)],
  )

  expect cards(ledger)
    == ["P: 0 of 0 + 0–10 of 10 = 0–10 of 10", "Q: 0 of 0 + 0–10 of 10 = 0–10 of 10"]
}

test "a ranch's deliveries are direct after its clearing day, and could be either on it" {
  ledger = ledger_of(
    [cleared("X", 5), plant("P")],
    [(4, "X", "P", 1), (5, "X", "P", 10), (6, "X", "P", 100)],
  )
  expect cards(ledger) == ["P: 100 of 100 + 0 of 1 = 100–110 of 111"]
  expect rank_buyers(Tracer(ledger))[0].either.share() == "0–10 of 10"
}

test "a small certain link ranks above a large possible one" {
  ledger = ledger_of(
    [cleared("X", 5), plant("P"), plant("Q"), plant("R")],
    [(5, "X", "P", 8), (5, "X", "Q", 9), (6, "X", "R", 1)],
  )

  expect rank_buyers(Tracer(ledger)).map(buyer => buyer.name) == ["R", "Q", "P"]
}

fn figures_on(card: Buyer) -> List<(Target, Bounds)> {
  [
    (:deliveries(card.site), card.total),
    (:direct(card.site), card.direct),
    (:indirect(card.site), card.indirect),
    (:either(card.site), card.either),
  ]
}

// Returns the buyers, once each figure on their cards has been compared with the model.
fn checked_buyers(records: Records) -> List<Buyer> {
  ledger = Ledger(records)
  buyers = rank_buyers(Tracer(ledger))
  expect buyers.map(buyer => buyer.name).sorted() == ["P", "Q"]
  expect buyers.all(buyer => records.places[buyer.site].name == buyer.name)
  expect_to_fit_model(records, ledger, buyers.flat_map(figures_on))
  buyers
}

test "each buyer's total, direct and indirect bounds are the model's extremes" (
  ranches: [Ranch; ranch_count],
  trips: List<Trip>,
) {
  _ = checked_buyers(small_world(ranches, trips))
}

test "the cards match the model where a clearing is only known to a month or a year" {
  set_time_limit(120s)
  var rng = random.new(43)
  for _ in 0..3000 {
    _ = checked_buyers(with_periods(downhill_world(edit rng), edit rng))
  }
}

test "the cards match the model where two buyers share their suppliers" {
  set_time_limit(120s)
  var rng = random.new(11), both_linked = 0, labels = Set<Text>(), either_labels = Set<Text>()
  for _ in 0..5000 {
    buyers = checked_buyers(downhill_world(edit rng))
    if buyers.all(buyer => buyer.indirect.most > 0) { both_linked += 1 }
    for buyer in buyers {
      labels.add("{buyer.direct.link().name} {buyer.indirect.link().name}")
      either_labels.add(buyer.either.link().name)
    }
  }

  // These worlds would show little if they seldom linked both buyers, or missed a pair of labels.
  // A direct link is never just possible, which leaves six pairs.
  expect both_linked >= 500
  expect labels.size == 6 and either_labels.size == 3
}
