// Why a site's loads contradict its count just when the records' rows do.
part of ledger

// This is `net_arrivals` in a proof's arithmetic, which can't overflow.
spec fn balance(loads: [Load], site: Int, day: Int) -> Int {
  loads.sum(load => inflow(load, site, day))
}

spec fn inflow(load: Load, site: Int, day: Int) -> Int {
  if load.day > day {
    0
  } else if load.to == site {
    load.head
  } else if load.from == site {
    -load.head
  } else {
    0
  }
}

spec fn has_same_excess(records: Records, loads: [Load], site: Int) -> Bool {
  require 0 <= site < records.places.size

  place = records.places[site]
  every days: List<Int> {
    every day: Day {
      uncovered(records, place, days, day) == excess(loads, site, stated_stay(place), days, day)
    }
  }
}

proof fn excesses_match_records(records: Records, loads: [Load], site: Size) {
  require is_well_formed(records) and site < records.places.size
  require are_the_shipments(records, loads)
  claim has_same_excess(records, loads, site)

  place = records.places[site]
  prove every days: List<Int> {
    every day: Day {
      uncovered(records, place, days, day) == excess(loads, site, stated_stay(place), days, day)
    }
  } by {
    excess_matches_records(records, loads, site, days, day)
  }
}

proof fn excess_matches_records(
  records: Records,
  loads: [Load],
  site: Size,
  days: [Int],
  day: Day,
) {
  require is_well_formed(records) and site < records.places.size
  require are_the_shipments(records, loads)

  spec place = records.places[site]
  claim uncovered(records, place, days, day) == excess(loads, site, stated_stay(place), days, day)

  listed = loads.map(load => load_row(records.places, load))
  written = records.shipments.map(shipment_row)
  permutation_sum(listed, written, row => outflow(row, place, days, day))
  prove every load in loads {
    outflow(load_row(records.places, load), place, days, day)
      == sent_on(load, site, days, day) - ready_on(load, site, stated_stay(place), days, day)
  }
}
