// The ranches that lie behind a load are its sender, and any from which loads lead to it in date
// order, cleared or not.
import ./chains { feeds }
import ./ledger { Ledger }

part proofs/behind

pub spec fn lies_behind(ledger: Ledger, site: Int, last: Int) -> Bool {
  any first, load in ledger.loads { load.from == site and leads_to(ledger, first, last) }
}

// An Int has 64 bits, but one in a spec record has no limit.
spec data Length { hops: Int }

spec fn leads_to(ledger: Ledger, first: Int, last: Int) -> Bool {
  require 0 <= first < ledger.loads.size

  any length: Length {
    length.hops >= 0 and leads_within(ledger, first, last, length.hops)
  }
}

spec fn leads_within(ledger: Ledger, first: Int, last: Int, hops: Int) -> Bool {
  require 0 <= first < ledger.loads.size
  decreases max(hops, 0)

  if first == last { return true }
  load = ledger.loads[first]
  hops > 0
    and (any i, next in ledger.loads {
      load.to == next.from and load.day <= next.day and leads_within(ledger, i, last, hops - 1)
    })
}

// Says for each site whether it lies behind the load.
pub fn find_behind(ledger: Ledger, last: Size) -> List<Bool> {
  require last < ledger.loads.size
  claim result.size == ledger.sites.size
  claim every site in 0..result.size { result[site] == lies_behind(ledger, site, last) }

  // A site's exit is the latest load from it that's known to lead to the last.
  var exits: List<Size?> = List.filled(ledger.sites.size, none)
  exits[ledger.loads[last].from] = last

  // One pass finds nearly all of them, but the loads of a single day may be listed in any order.
  loop {
    invariant are_exits(ledger, exits, last) and is_in_time(ledger, exits, last)

    if not extend_exits(ledger, edit exits, last) { break }
  }

  proof closed_exits_have_every_lead(ledger, exits, last)
  exits.map(exit => exit is not none)
}

// Returns false if no site got a new exit, or a later one.
fn extend_exits(ledger: Ledger, edit exits: List<Size?>, last: Size) -> Bool {
  proved require last < ledger.loads.size
  proved require are_exits(ledger, exits, last) and is_in_time(ledger, exits, last)
  claim are_exits(ledger, exits, last) and is_in_time(ledger, exits, last)
  claim result or is_closed(ledger, exits)

  var has_grown = false
  for at, load in reverse ledger.loads {
    invariant are_exits(ledger, exits, last) and is_in_time(ledger, exits, last)

    next = exits[load.to] else continue
    if not feeds(load, ledger.loads[next]) { continue }
    if exits[load.from] is some(known) and load.day <= ledger.loads[known].day { continue }
    proof lead_goes_back(ledger, at, next, last)
    exits[load.from] = at
    has_grown = true
  }

  has_grown
}
