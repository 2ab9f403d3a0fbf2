// The ranches that lie behind a load are its sender, and any from which loads lead to it in date
// order and within the stays, cleared or not.
import ./chains { can_feed, feeds }
import ./ledger { Ledger }

part proofs/behind

pub spec fn lies_behind(ledger: Ledger, site: Int, last: Int) -> Bool {
  any first, load in ledger.loads { load.from == site and leads_to(ledger, first, last) }
}

// An Int has 64 bits, but one in a spec record has no limit.
spec data Length { hops: Int }

spec fn leads_to(ledger: Ledger, first: Int, last: Int) -> Bool {
  require 0 <= first < ledger.loads.size

  any length: Length {
    length.hops >= 0 and leads_within(ledger, first, last, length.hops)
  }
}

spec fn leads_within(ledger: Ledger, first: Int, last: Int, hops: Int) -> Bool {
  require 0 <= first < ledger.loads.size
  decreases max(hops, 0)

  if first == last { return true }
  load = ledger.loads[first]
  hops > 0
    and (any i, next in ledger.loads {
      can_feed(ledger, load, next) and leads_within(ledger, i, last, hops - 1)
    })
}

// Says for each site whether it lies behind the load.
pub fn find_behind(ledger: Ledger, last: Size) -> List<Bool> {
  require last < ledger.loads.size
  claim result.size == ledger.sites.size
  claim every site in 0..result.size { result[site] == lies_behind(ledger, site, last) }

  var leads = List.filled(ledger.loads.size, false)
  leads[last] = true

  var unmarked = arrivals_by_site(ledger, ledger.loads[last].day)
  var waiting: List<Size> = [last]
  while waiting.pop() is some(next) {
    // No mark is ever wrong, so they're exact once none is waiting to be searched from.
    invariant marks_only_leads(ledger, leads, last) and leads[last]

    waiting += mark_feeders(ledger, edit leads, edit unmarked[ledger.loads[next].from], next)
  }

  ledger.senders(leads)
}

// Marks the arrivals that feed the next load, and moves them from their list to the result.
fn mark_feeders(
  ledger: Ledger,
  edit marks: List<Bool>,
  edit arrivals: List<Size>,
  next: Size,
) -> List<Size> {
  var added = List<Size>()
  for at in arrivals {
    if feeds(ledger, ledger.loads[at], ledger.loads[next]) {
      marks[at] = true
      added.push(at)
    }
  }

  if not added.is_empty() { arrivals.retain(at => not marks[at]) }
  added
}

fn arrivals_by_site(ledger: Ledger, by_day: Int) -> List<List<Size>> {
  var found = List.filled(ledger.sites.size, List<Size>())
  for at, load in ledger.loads {
    if load.day <= by_day { found[load.to].push(at) }
  }

  found
}
