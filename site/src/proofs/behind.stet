// Why exits that can't be extended show exactly which sites lie behind a load.
part of behind

spec fn are_exits(ledger: Ledger, exits: [Size?], last: Int) -> Bool {
  exits.size == ledger.sites.size
    and (every site, exit in exits {
      if exit is some(i) {
        i < ledger.loads.size and ledger.loads[i].from == site and leads_to(ledger, i, last)
      }
    })
}

// Whether cattle that are at a site on this day could still leave by its exit.
spec fn can_leave(ledger: Ledger, exits: [Size?], site: Int, day: Int) -> Bool {
  0 <= site < exits.size
    and exits[site] is some(i)
    and i < ledger.loads.size
    and day <= ledger.loads[i].day
}

spec fn is_in_time(ledger: Ledger, exits: [Size?], i: Int) -> Bool {
  require 0 <= i < ledger.loads.size

  can_leave(ledger, exits, ledger.loads[i].from, ledger.loads[i].day)
}

spec fn has_feeders_in_time(ledger: Ledger, exits: [Size?], next: Size) -> Bool {
  next < ledger.loads.size
    and (every i, load in ledger.loads {
      if feeds(load, ledger.loads[next]) { is_in_time(ledger, exits, i) }
    })
}

spec fn has_arrivals(ledger: Ledger, arrivals: [Size], site: Int) -> Bool {
  every i, load in ledger.loads { load.to != site or arrivals.has(i) }
}

// No exit has got earlier, and the new ones are among the added loads, which all lead to the last.
spec fn has_gained(
  ledger: Ledger,
  before: [Size?],
  after: [Size?],
  added: [Size],
  last: Int,
) -> Bool {
  before.size == after.size
    and (every i in 0..ledger.loads.size {
      is_in_time(ledger, after, i) or not is_in_time(ledger, before, i)
    })
    and (every site, exit in after { exit == before[site] or exit is some(i) and added.has(i) })
    and (every i in added { i < ledger.loads.size and leads_to(ledger, i, last) })
}

spec fn is_closed(ledger: Ledger, exits: [Size?]) -> Bool {
  every i, load in ledger.loads {
    if can_leave(ledger, exits, load.to, load.day) { is_in_time(ledger, exits, i) }
  }
}

proof fn lead_goes_back(ledger: Ledger, first: Int, next: Int, last: Int) {
  require 0 <= first < ledger.loads.size and 0 <= next < ledger.loads.size
  require leads_to(ledger, next, last) and feeds(ledger.loads[first], ledger.loads[next])
  claim leads_to(ledger, first, last)

  prove every length: Length {
    if length.hops >= 0 and leads_within(ledger, next, last, length.hops) {
      leads_within(ledger, first, last, Length { hops: length.hops + 1 }.hops)
    }
  }
}

proof fn closed_exits_have_every_lead(ledger: Ledger, exits: [Size?], last: Int) {
  require 0 <= last < ledger.loads.size
  require is_in_time(ledger, exits, last) and is_closed(ledger, exits)
  claim every i in 0..ledger.loads.size {
    if leads_to(ledger, i, last) { is_in_time(ledger, exits, i) }
  }

  prove every length: Length {
    every i in 0..ledger.loads.size {
      if leads_within(ledger, i, last, length.hops) { is_in_time(ledger, exits, i) }
    }
  } by {
    closed_exits_have_leads_within(ledger, exits, last, length.hops)
  }
}

proof fn closed_exits_have_leads_within(ledger: Ledger, exits: [Size?], last: Int, hops: Int) {
  require 0 <= last < ledger.loads.size
  require is_in_time(ledger, exits, last) and is_closed(ledger, exits)
  claim every i in 0..ledger.loads.size {
    if leads_within(ledger, i, last, hops) { is_in_time(ledger, exits, i) }
  }

  decreases max(hops, 0)

  if hops > 0 {
    closed_exits_have_leads_within(ledger, exits, last, hops - 1)
  }
}
