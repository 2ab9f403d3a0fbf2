import random
import ./helpers { cleared, day, ledger_of, plant, ranch }
import ./model

test "loads are in date order, however the records were written" {
  ledger = ledger_of([ranch("A", 9), plant("P")], [(7, "A", "P", 1), (2, "A", "P", 1)])
  expect ledger.loads.map(load => load.id) == ["S1", "S0"]
}

test "a herd count that the shipments contradict is reported, and isn't used" {
  ledger = ledger_of(
    [ranch("A", 10), ranch("B", 50), plant("P")],
    [(1, "A", "P", 8), (2, "A", "P", 5), (3, "B", "A", 50)],
  )

  expect ledger.shortfalls == [Shortfall { site: 0, day: day(2), head: 3 }]
  expect ledger.sites[0].own_herd is none and ledger.sites[1].own_herd == 50
}

test "cattle may leave on the day that they arrive" {
  ledger =
    ledger_of([ranch("A", 0), ranch("B", 5), plant("P")], [(1, "A", "P", 5), (1, "B", "A", 5)])

  expect ledger.shortfalls.is_empty()
}

test "the clearing day itself may be after the clearing, but isn't surely so" {
  ledger = ledger_of([cleared("A", 5)], [])
  expect [4, 5, 6].map(n => ledger.may_be_after_clearing(0, day(n))) == [false, true, true]
  expect [4, 5, 6].map(n => ledger.is_after_clearing(0, day(n))) == [false, false, true]
}

fn expect_to_trust_just_what_fits(records: Records) {
  trusted = model.as_trusted(records)
  expect model.can_be_shipped(trusted)
  if model.can_be_shipped(records) {
    expect trusted == records
    return
  }

  // If one wrong count would explain it all, then that count mustn't be among those that are kept.
  for i, place in trusted.places {
    var recounted = copy records
    recounted.places[i].own_herd = none
    expect place.own_herd is none or not model.can_be_shipped(recounted)
  }
}

test "the counts that are kept could fill every truck, and counts that could are all kept" {
  set_time_limit(120s)
  var rng = random.new(19)
  for _ in 0..3000 {
    expect_to_trust_just_what_fits(model.circling_world(edit rng))
    expect_to_trust_just_what_fits(model.busy_world(edit rng))
  }
}
