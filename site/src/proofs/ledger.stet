// Why looking at a site's own loads, on their own days, finds every count that's contradicted.
part of ledger

// This is `net_arrivals` in a proof's arithmetic, which can't overflow.
spec fn balance(loads: [Load], site: Int, day: Int) -> Int {
  loads.sum(load => inflow(load, site, day))
}

spec fn inflow(load: Load, site: Int, day: Int) -> Int {
  if load.day > day {
    0
  } else if load.to == site {
    load.head
  } else if load.from == site {
    -load.head
  } else {
    0
  }
}

spec fn never_runs_short(loads: [Load], site: Int, own_herd: Int) -> Bool {
  every day: Day { own_herd + balance(loads, site, day) >= 0 }
}

spec fn is_first_shortfall(loads: [Load], own_herd: Int, it: Shortfall) -> Bool {
  it.head > 0
    and own_herd + balance(loads, it.site, it.day) == -it.head
    and (every day: Day {
      if day < it.day { own_herd + balance(loads, it.site, day) >= 0 }
    })
}

// The balance on any day is that of the last day on which a load moved.
proof fn quiet_days_change_nothing(loads: [Load], site: Size, day: Day) {
  require is_in_date_order(loads)
  claim balance(loads, site, day) == 0 or any load in loads {
    load.day <= day and balance(loads, site, load.day) == balance(loads, site, day)
  }

  if loads.last_where(load => load.day <= day) is some(last) {
    sum_same(loads, load => inflow(load, site, day), load => inflow(load, site, last.day))
  }
}

proof fn balance_matches_records(records: Records, loads: [Load], site: Size, day: Day) {
  require is_well_formed(records) and site < records.places.size
  require are_the_shipments(records, loads)
  claim net_shipped(records, records.places[site].name, day) == -balance(loads, site, day)

  name = records.places[site].name
  listed = loads.map(load => load_row(records.places, load))
  written = records.shipments.map(shipment_row)
  permutation_sum(listed, written, row => outflow(row, name, day))
  prove every load in loads {
    outflow(load_row(records.places, load), name, day) == -inflow(load, site, day)
  }
}
