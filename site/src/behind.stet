// The ranches that lie behind a load are its sender, and any from which loads lead to it in date
// order and within the stays, cleared or not.
import ./chains { Length, can_feed, feeds }
import ./ledger { Ledger }

part proofs/behind

pub spec fn lies_behind(ledger: Ledger, site: Int, last: Int) -> Bool {
  any first, load in ledger.loads { load.from == site and leads_to(ledger, first, last) }
}

spec fn leads_to(ledger: Ledger, first: Int, last: Int) -> Bool {
  require 0 <= first < ledger.loads.size

  any length: Length {
    length.hops >= 0 and leads_within(ledger, first, last, length.hops)
  }
}

spec fn leads_within(ledger: Ledger, first: Int, last: Int, hops: Int) -> Bool {
  require 0 <= first < ledger.loads.size
  decreases max(hops, 0)

  if first == last { return true }
  load = ledger.loads[first]
  hops > 0
    and (any i, next in ledger.loads {
      can_feed(ledger, load, next) and leads_within(ledger, i, last, hops - 1)
    })
}

// Says for each site whether it lies behind the load.
pub fn find_behind(ledger: Ledger, last: Size) -> List<Bool> {
  require last < ledger.loads.size
  claim result.size == ledger.sites.size
  claim every site in 0..result.size { result[site] == lies_behind(ledger, site, last) }

  var leads = List.filled(ledger.loads.size, false)
  leads[last] = true

  var unmarked = arrivals_by_site(ledger, ledger.loads[last].day)
  var waiting: List<Size> = [last]
  while waiting.pop() is some(next) {
    // No mark is ever wrong, so they're exact once none is waiting to be searched from.
    invariant marks_only_leads(ledger, leads, last) and leads[last]
    invariant has_unmarked(ledger, leads, unmarked, ledger.loads[last].day)
    invariant every i in waiting { i < leads.size and leads[i] }
    invariant every i in 0..leads.size {
      if leads[i] { waiting.has(i) or has_feeders_marked(ledger, leads, i) }
    }

    waiting += mark_feeders(ledger, edit leads, edit unmarked, next, last)
  }

  proof marks_have_every_lead(ledger, leads, last)
  ledger.senders(leads)
}

// Marks the loads that feed the next, and moves them from the unmarked to the result.
fn mark_feeders(
  ledger: Ledger,
  edit marks: List<Bool>,
  edit unmarked: List<List<Size>>,
  next: Size,
  last: Size,
) -> List<Size> {
  proved require last < ledger.loads.size and marks_only_leads(ledger, marks, last)
  proved require next < marks.size and marks[next]
  proved require has_unmarked(ledger, marks, unmarked, ledger.loads[last].day)
  claim marks_only_leads(ledger, marks, last) and has_feeders_marked(ledger, marks, next)
  claim has_unmarked(ledger, marks, unmarked, ledger.loads[last].day)
  claim every i in result { i < marks.size }
  claim every i in 0..marks.size { marks[i] == ((old marks)[i] or result.has(i)) }

  load = ledger.loads[next]
  feeders = unmarked[load.from].filter(i => feeds(ledger, ledger.loads[i], load))
  for at, feeder in feeders {
    invariant marks_only_leads(ledger, marks, last)
    invariant every i in 0..marks.size { marks[i] == ((old marks)[i] or feeders[..at].has(i)) }

    proof lead_goes_back(ledger, feeder, next, last)
    marks[feeder] = true
  }

  if not feeders.is_empty() { unmarked[load.from].retain(i => not marks[i]) }
  feeders
}

fn arrivals_by_site(ledger: Ledger, by_day: Int) -> List<List<Size>> {
  claim result.size == ledger.sites.size
  claim every i, load in ledger.loads { load.day > by_day or result[load.to].has(i) }

  var found = List.filled(ledger.sites.size, List<Size>())
  for at, load in ledger.loads {
    if load.day <= by_day { found[load.to].push(at) }
  }

  found
}
