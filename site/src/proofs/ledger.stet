// Why looking at a site's own loads, on their own days, finds every count that's contradicted.
part of ledger

// This is `net_arrivals` in a proof's arithmetic, which can't overflow.
spec fn balance(loads: [Load], site: Int, day: Int) -> Int {
  loads.sum(load => inflow(load, site, day))
}

spec fn inflow(load: Load, site: Int, day: Int) -> Int {
  if load.day > day {
    0
  } else if load.to == site {
    load.head
  } else if load.from == site {
    -load.head
  } else {
    0
  }
}
