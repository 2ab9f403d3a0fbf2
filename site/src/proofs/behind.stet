// Why exits that can't be extended show exactly which sites lie behind a load.
part of behind

spec fn are_exits(ledger: Ledger, exits: [Size?], last: Int) -> Bool {
  exits.size == ledger.sites.size
    and (every site, exit in exits {
      if exit is some(i) {
        i < ledger.loads.size and ledger.loads[i].from == site and leads_to(ledger, i, last)
      }
    })
}

// Whether cattle that are at a site on this day could still leave by its exit.
spec fn can_leave(ledger: Ledger, exits: [Size?], site: Int, day: Int) -> Bool {
  0 <= site < exits.size
    and exits[site] is some(i)
    and i < ledger.loads.size
    and day <= ledger.loads[i].day
}

spec fn is_in_time(ledger: Ledger, exits: [Size?], i: Int) -> Bool {
  require 0 <= i < ledger.loads.size

  can_leave(ledger, exits, ledger.loads[i].from, ledger.loads[i].day)
}

spec fn is_closed(ledger: Ledger, exits: [Size?]) -> Bool {
  every i, load in ledger.loads {
    if can_leave(ledger, exits, load.to, load.day) { is_in_time(ledger, exits, i) }
  }
}

proof fn lead_goes_back(ledger: Ledger, first: Int, next: Int, last: Int) {
  require 0 <= first < ledger.loads.size and 0 <= next < ledger.loads.size
  require leads_to(ledger, next, last) and feeds(ledger.loads[first], ledger.loads[next])
  claim leads_to(ledger, first, last)

  prove every length: Length {
    if length.hops >= 0 and leads_within(ledger, next, last, length.hops) {
      leads_within(ledger, first, last, Length { hops: length.hops + 1 }.hops)
    }
  }
}

proof fn closed_exits_have_every_lead(ledger: Ledger, exits: [Size?], last: Int) {
  require 0 <= last < ledger.loads.size
  require is_in_time(ledger, exits, last) and is_closed(ledger, exits)
  claim every i in 0..ledger.loads.size {
    if leads_to(ledger, i, last) { is_in_time(ledger, exits, i) }
  }

  prove every length: Length {
    every i in 0..ledger.loads.size {
      if leads_within(ledger, i, last, length.hops) { is_in_time(ledger, exits, i) }
    }
  } by {
    closed_exits_have_leads_within(ledger, exits, last, length.hops)
  }
}

proof fn closed_exits_have_leads_within(ledger: Ledger, exits: [Size?], last: Int, hops: Int) {
  require 0 <= last < ledger.loads.size
  require is_in_time(ledger, exits, last) and is_closed(ledger, exits)
  claim every i in 0..ledger.loads.size {
    if leads_within(ledger, i, last, hops) { is_in_time(ledger, exits, i) }
  }

  decreases max(hops, 0)

  if hops > 0 {
    closed_exits_have_leads_within(ledger, exits, last, hops - 1)
  }
}
