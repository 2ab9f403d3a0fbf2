// What the bounds mean. The records don't say which animals were in which load, so many histories
// fit them. A history says how many head in each load had grazed on cleared land. Nothing in this
// file runs: it's what the claims about bounds are judged by.
import ./chains { ends_chain }
import ./ledger { Ledger, Load }

pub spec fn is_history(ledger: Ledger, grazed: [Int]) -> Bool {
  grazed.size == ledger.loads.size
    and (every i in 0..grazed.size { fits_load(ledger, i, grazed[i]) })
    and (every site in 0..ledger.sites.size {
      every day: Int { fits_herd(ledger, grazed, site, day) }
    })
}

// All of a load has grazed if it left a ranch after the clearing, and none has without a chain.
pub spec fn fits_load(ledger: Ledger, i: Int, grazed: Int) -> Bool {
  require 0 <= i < ledger.loads.size

  load = ledger.loads[i]
  0 <= grazed <= load.head
    and (if ledger.sites[load.from].cleared_on is some(day) and day < load.day {
      grazed == load.head
    })
    and (if grazed > 0 { ends_chain(ledger, i) })
}

// Until it's cleared, a ranch can't send on more grazed cattle than it has received. Nor can it
// send on more of the others than it has received or raised. It may send fewer, since animals die.
pub spec fn fits_herd(ledger: Ledger, grazed: [Int], site: Int, day: Int) -> Bool {
  require grazed.size == ledger.loads.size and 0 <= site < ledger.sites.size

  ranch = ledger.sites[site]
  net_grazed = net_gain(ledger.loads, grazed, site, day)
  net_others = net_gain(ledger.loads, head_counts(ledger.loads), site, day) - net_grazed
  if ranch.cleared_on is some(cleared_on) and cleared_on < day { return true }
  (net_grazed >= 0 or ranch.cleared_on is some(cleared_on) and cleared_on == day)
    and (if ranch.own_herd is some(own_herd) { own_herd + net_others >= 0 })
}

pub spec fn head_counts(loads: [Load]) -> [Int] { loads.map(load => Int(load.head)) }

// Given a count for each load, this is what has come to a site by the end of a day, less what's
// left.
pub spec fn net_gain(loads: [Load], counts: [Int], site: Int, day: Int) -> Int {
  require counts.size == loads.size
  decreases loads.size

  load = loads.last() else return 0
  last = loads.size - 1
  earlier = net_gain(loads[..last], counts[..last], site, day)
  if load.day > day { return earlier }
  if load.to == site { return earlier + counts[last] }
  if load.from == site { earlier - counts[last] } else { earlier }
}
