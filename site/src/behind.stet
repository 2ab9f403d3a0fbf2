// The ranches that lie behind a load are its sender, and any from which loads lead to it in date
// order, cleared or not.
import ./chains { feeds }
import ./ledger { Ledger }

part proofs/behind

pub spec fn lies_behind(ledger: Ledger, site: Int, last: Int) -> Bool {
  any first, load in ledger.loads { load.from == site and leads_to(ledger, first, last) }
}

// An Int has 64 bits, but one in a spec record has no limit.
spec data Length { hops: Int }

spec fn leads_to(ledger: Ledger, first: Int, last: Int) -> Bool {
  require 0 <= first < ledger.loads.size

  any length: Length {
    length.hops >= 0 and leads_within(ledger, first, last, length.hops)
  }
}

spec fn leads_within(ledger: Ledger, first: Int, last: Int, hops: Int) -> Bool {
  require 0 <= first < ledger.loads.size
  decreases max(hops, 0)

  if first == last { return true }
  load = ledger.loads[first]
  hops > 0
    and (any i, next in ledger.loads {
      load.to == next.from and load.day <= next.day and leads_within(ledger, i, last, hops - 1)
    })
}

// Says for each site whether it lies behind the load.
pub fn find_behind(ledger: Ledger, last: Size) -> List<Bool> {
  require last < ledger.loads.size
  claim result.size == ledger.sites.size
  claim every site in 0..result.size { result[site] == lies_behind(ledger, site, last) }

  // A site's exit is the latest load from it that's known to lead to the last.
  var exits: List<Size?> = List.filled(ledger.sites.size, none)
  exits[ledger.loads[last].from] = last

  arrivals = arrivals_by_site(ledger)
  var waiting: List<Size> = [last]
  while waiting.pop() is some(next) {
    // No exit is ever wrong, so they're exact once none is waiting to be searched from.
    invariant are_exits(ledger, exits, last) and is_in_time(ledger, exits, last)
    invariant every i in waiting { i < ledger.loads.size and leads_to(ledger, i, last) }
    invariant every exit in exits {
      if exit is some(i) { waiting.has(i) or has_feeders_in_time(ledger, exits, i) }
    }

    waiting += add_exits(ledger, edit exits, arrivals[ledger.loads[next].from], next, last)
  }

  proof closed_exits_have_every_lead(ledger, exits, last)
  exits.map(exit => exit is not none)
}

// Returns the arrivals that have become exits by feeding the next load.
fn add_exits(
  ledger: Ledger,
  edit exits: List<Size?>,
  arrivals: [Size],
  next: Size,
  last: Size,
) -> List<Size> {
  proved require next < ledger.loads.size and leads_to(ledger, next, last)
  proved require are_exits(ledger, exits, last)
  proved require has_arrivals(ledger, arrivals, ledger.loads[next].from)
  claim are_exits(ledger, exits, last) and has_feeders_in_time(ledger, exits, next)
  claim has_gained(ledger, old exits, exits, result, last)

  var added = List<Size>()
  for at in arrivals {
    load = ledger.loads[at]
    if not feeds(load, ledger.loads[next]) { continue }
    if exits[load.from] is some(known) and load.day <= ledger.loads[known].day { continue }
    proof lead_goes_back(ledger, at, next, last)
    exits[load.from] = at
    added.push(at)
  }

  added
}

// The latest come first, so that an exit seldom has to be replaced.
fn arrivals_by_site(ledger: Ledger) -> List<List<Size>> {
  claim every site, arrivals in result { has_arrivals(ledger, arrivals, site) }

  var found = List.filled(ledger.sites.size, List<Size>())
  for at, load in reverse ledger.loads { found[load.to].push(at) }
  found
}
