import random
import ./calendar { day_text }
import ./cases { fattener, homecoming }
import ./helpers { cleared, day, ledger_of, plant, ranch, records_of, without_stays }
import ./model/ground_rules { as_trusted, is_within_stay }
import ./model/truck_orders { can_be_shipped, has_round_trip_in_a_day }
import ./model/worlds { busy_world, circling_world, staying_worlds }
import ./records { Shipment }

test "loads are in date order, however the records were written" {
  ledger = ledger_of([ranch("A", 9), plant("P")], [(7, "A", "P", 1), (2, "A", "P", 1)])
  expect ledger.loads.map(load => load.id) == ["S1", "S0"]
}

test "a herd count that the shipments contradict is reported, and isn't used" {
  ledger = ledger_of(
    [ranch("A", 10), ranch("B", 50), plant("P")],
    [(1, "A", "P", 8), (2, "A", "P", 5), (3, "B", "A", 50)],
  )

  expect ledger.shortfalls == [Shortfall { site: 0, day: day(2), head: 3 }]
  expect ledger.sites[0].own_herd is none and ledger.sites[1].own_herd == 50
}

test "cattle may leave on the day that they arrive" {
  ledger =
    ledger_of([ranch("A", 0), ranch("B", 5), plant("P")], [(1, "A", "P", 5), (1, "B", "A", 5)])

  expect ledger.shortfalls.is_empty()
}

test "the clearing day itself may be after the clearing, but isn't surely so" {
  ledger = ledger_of([cleared("A", 5)], [])
  expect [4, 5, 6].map(n => ledger.may_be_after_clearing(0, day(n))) == [false, true, true]
  expect [4, 5, 6].map(n => ledger.is_after_clearing(0, day(n))) == [false, false, true]
}

fn expect_to_trust_just_what_fits(records: Records) {
  trusted = as_trusted(records)
  expect can_be_shipped(trusted)
  if can_be_shipped(records) {
    expect trusted == records
    return
  }

  // If one wrong count would explain it all, then that count mustn't be among those that are kept.
  for i, place in trusted.places {
    var recounted = copy records
    recounted.places[i].own_herd = none
    expect place.own_herd is none or not can_be_shipped(recounted)
  }
}

test "the counts that are kept could fill every truck, and counts that could are all kept" {
  set_time_limit(120s)
  var rng = random.new(19)
  for _ in 0..3000 {
    expect_to_trust_just_what_fits(circling_world(edit rng))
    expect_to_trust_just_what_fits(busy_world(edit rng))
  }
}

test "with stays, what's kept could fill every truck, and only a second circle is wrongly reported" {
  set_time_limit(120s)
  var rng = random.new(29), stuck_by_stays = 0, wrongly_reported = 0
  for _ in 0..2000 {
    for records in staying_worlds(edit rng) {
      trusted = as_trusted(records)
      expect can_be_shipped(trusted)
      if trusted == records { continue }
      ledger = Ledger(records)
      if can_be_shipped(records) {
        expect ledger.shortfalls.is_empty()
        earlier = records.shipments.filter(it => it.date.day_number() < ledger.gridlocks[0].day)
        expect has_round_trip_in_a_day(Records { ..records, shipments: earlier })
        wrongly_reported += 1
      } else if ledger.shortfalls.is_empty() and can_be_shipped(without_stays(records)) {
        stuck_by_stays += 1
      }
    }
  }

  expect stuck_by_stays >= 20 and wrongly_reported <= 20
}

fn shortfalls_in(records: Records) -> List<Text> {
  Ledger(records).shortfalls
    .map(it => "{records.places[it.site].name}: {it.head} by {day_text(it.day)}")
}

test "only arrivals within their stays can fill a truck, and each visit counts separately" {
  expect shortfalls_in(fattener(45)) == [] and shortfalls_in(homecoming("07-31")) == []
  expect shortfalls_in(fattener(46)) == ["F: 1 by 1 Jul 2024"]
  expect shortfalls_in(homecoming("08-01")) == ["A: 10 by 1 Aug 2024"]
  expect [45, 46].map(head => Ledger(fattener(head)).sites[2].stay.is_given()) == [true, false]
}

// Tries every animal for each seat. A seat is the shipment that it's on, and an animal is the one
// that brought it, or none if it's the ranch's own.
fn finds_animal(
  place: Place,
  seat: Shipment,
  animals: [Shipment?],
  edit seats: List<Shipment?>,
  edit tried: Set<Size>,
) -> Bool {
  for i, animal in animals {
    if animal is some(arrival) and not is_within_stay(place, arrival.date, seat.date) { continue }

    if not tried.add(i) { continue }
    given_up = copy seats[i]
    if given_up is some(other) and not finds_animal(place, other, animals, edit seats, edit tried) {
      continue
    }

    seats[i] = seat
    return true
  }

  false
}

fn expected_shortfall(records: Records, site: Size) -> Shortfall? {
  place = records.places[site]
  var animals: List<Shipment?> = List.filled(try place.own_herd, none)
  for it in records.shipments {
    if it.to == place.name { animals.grow_by(it.head, it) }
  }

  for date in records.shipments.map(it => it.date).sorted() {
    var seats: List<Shipment?> = List.filled(animals.size, none), missing = 0
    for it in records.shipments {
      if it.from != place.name or it.date > date { continue }
      for _ in 0..it.head {
        var tried = Set<Size>()
        if not finds_animal(place, it, animals, edit seats, edit tried) { missing += 1 }
      }
    }

    if missing > 0 {
      return Shortfall { site, day: date.day_number(), head: missing }
    }
  }

  none
}

test "a ranch is short by the seats that the best choice of animals leaves empty" {
  set_time_limit(120s)
  var rng = random.new(23), short = 0
  for _ in 0..1000 {
    var rows = List<(Int, Str, Str, Int)>()
    for _ in 0..7 { rows.push((1 + rng.below(10), "B", "A", 1 + rng.below(4))) }
    for _ in 0..5 { rows.push((3 + rng.below(10), "A", "B", 1 + rng.below(3))) }
    var place = ranch("A", rng.below(5))
    if rng.below(3) > 0 { place.shortest_stay = rng.below(4) }
    if rng.below(3) > 0 {
      place.longest_stay = (place.shortest_stay else 0) + rng.below(4)
    }

    records = records_of([place, ranch("B", none)], rows)
    expected = expected_shortfall(records, 0)
    expect Ledger(records).shortfalls.first() == expected
    if expected is not none { short += 1 }
  }

  expect 250 < short < 750
}
