// What the bounds mean. The records don't say which animals were in which load, so many histories
// fit them. A history says how many head in each load had grazed on cleared land. Nothing in this
// file runs: it's what the claims about bounds are judged by.
import ./chains { can_feed, ends_chain }
import ./fences { Fence }
import ./ledger { Ledger, Load }

pub spec fn is_history(ledger: Ledger, grazed: [Int]) -> Bool {
  grazed.size == ledger.loads.size
    and (every i in 0..grazed.size { fits_load(ledger, i, grazed[i]) })
    and (every site in 0..ledger.sites.size {
      every day: Int { fits_herd(ledger, grazed, site, day) }
    })
    and (every site in 0..ledger.sites.size {
      every since: Int {
        every day: Int { fits_herd_since(ledger, grazed, site, since, day) }
      }
    })
    and fits_fences(ledger, grazed)
}

// All of a load has grazed if it left a ranch after the clearing, and none has without a chain.
pub spec fn fits_load(ledger: Ledger, i: Int, grazed: Int) -> Bool {
  require 0 <= i < ledger.loads.size

  load = ledger.loads[i]
  0 <= grazed <= load.head
    and (if ledger.sites[load.from].cleared_on is some(period) and period.last < load.day {
      grazed == load.head
    })
    and (if grazed > 0 { ends_chain(ledger, i) })
}

// While its forest surely stands, a ranch can't send on more grazed cattle than it has received.
// Nor can it send on more of the others than it has received or raised. It may send fewer, since
// animals die.
pub spec fn fits_herd(ledger: Ledger, grazed: [Int], site: Int, day: Int) -> Bool {
  require grazed.size == ledger.loads.size and 0 <= site < ledger.sites.size

  ranch = ledger.sites[site]
  net_grazed = net_gain(ledger.loads, grazed, site, day)
  net_others = net_gain(ledger.loads, head_counts(ledger.loads), site, day) - net_grazed
  if ranch.cleared_on is some(period) and period.last < day { return true }
  (net_grazed >= 0 or ranch.cleared_on is some(period) and period.first <= day)
    and (if ranch.own_herd is some(own_herd) { own_herd + net_others >= 0 })
}

// Whenever a ranch was cleared, the others that it sends on after some day were in its herd at the
// end of that day, or came later.
pub spec fn fits_herd_since(
  ledger: Ledger,
  grazed: [Int],
  site: Int,
  since: Int,
  day: Int,
) -> Bool {
  require grazed.size == ledger.loads.size and 0 <= site < ledger.sites.size

  loads = ledger.loads
  net_others = net_gain(loads, head_counts(loads), site, day) - net_gain(loads, grazed, site, day)
  if since <= day and ledger.sites[site].own_herd is some(own_herd) {
    own_herd + net_others + net_gain(loads, grazed, site, since) >= 0
  }
}

pub spec fn head_counts(loads: [Load]) -> [Int] { loads.map(load => Int(load.head)) }

// Given a count for each load, this is what has come to a site by the end of a day, less what's
// left.
pub spec fn net_gain(loads: [Load], counts: [Int], site: Int, day: Int) -> Int {
  require counts.size == loads.size
  decreases loads.size

  load = loads.last() else return 0
  last = loads.size - 1
  earlier = net_gain(loads[..last], counts[..last], site, day)
  if load.day > day { return earlier }
  if load.to == site { return earlier + counts[last] }
  if load.from == site { earlier - counts[last] } else { earlier }
}

// Every way back from the chosen loads that keeps the stays is inside the fence until it meets a
// gate.
pub spec fn has_no_gap(ledger: Ledger, fence: Fence) -> Bool {
  Fence { is_chosen, is_inside, is_gate, is_sender } = fence
  loads = ledger.loads
  is_chosen.size == loads.size
    and is_inside.size == loads.size
    and is_gate.size == loads.size
    and is_sender.size == ledger.sites.size
    and (every i in 0..loads.size {
      if is_chosen[i] { is_inside[i] or is_gate[i] }
    })
    and (every i, load in loads {
      if is_inside[i] { is_sender[load.from] }
    })
    and (every i, load in loads {
      every j, next in loads {
        if is_inside[j] and can_feed(ledger, load, next) { is_inside[i] or is_gate[i] }
      }
    })
}

// No animal can be on two of the chosen loads, since there's only one, or they go to dead ends.
pub spec fn are_apart(ledger: Ledger, is_chosen: [Bool]) -> Bool {
  require is_chosen.size == ledger.loads.size

  every i, load in ledger.loads {
    every j in 0..is_chosen.size {
      if is_chosen[i] and is_chosen[j] and i != j {
        every next in ledger.loads { next.from != load.to }
      }
    }
  }
}

pub spec fn fits_fences(ledger: Ledger, grazed: [Int]) -> Bool {
  opaque

  require grazed.size == ledger.loads.size

  every fence: Fence {
    if has_no_gap(ledger, fence) and are_apart(ledger, fence.is_chosen) {
      fits_fence(ledger, grazed, fence)
    }
  }
}

// The chosen loads' grazed cattle came by the gates, unless a load inside left cleared land. Their
// others came by the gates too, or were raised inside.
pub spec fn fits_fence(ledger: Ledger, grazed: [Int], fence: Fence) -> Bool {
  require grazed.size == ledger.loads.size and has_no_gap(ledger, fence)

  heads = head_counts(ledger.loads)
  spare_grazed = marked_total(fence.is_gate, grazed) - marked_total(fence.is_chosen, grazed)
  spare = marked_total(fence.is_gate, heads) - marked_total(fence.is_chosen, heads)
  (if is_all_forest(ledger, fence.is_inside) { spare_grazed >= 0 })
    and (if are_counted(ledger, fence.is_sender) {
      marked_total(fence.is_sender, herd_counts(ledger)) + spare - spare_grazed >= 0
    })
}

pub spec fn is_all_forest(ledger: Ledger, is_inside: [Bool]) -> Bool {
  require is_inside.size == ledger.loads.size

  every i, load in ledger.loads {
    if is_inside[i] and ledger.sites[load.from].cleared_on is some(period) {
      load.day < period.first
    }
  }
}

pub spec fn are_counted(ledger: Ledger, is_sender: [Bool]) -> Bool {
  require is_sender.size == ledger.sites.size

  every i, site in ledger.sites {
    if is_sender[i] { site.own_herd is not none }
  }
}

pub spec fn herd_counts(ledger: Ledger) -> [Int] {
  ledger.sites.map(site => Int(site.own_herd else 0))
}

pub spec fn marked_total(marks: [Bool], counts: [Int]) -> Int {
  require counts.size <= marks.size
  decreases counts.size

  if counts.is_empty() { return 0 }
  last = counts.size - 1
  marked_total(marks, counts[..last]) + (if marks[last] { counts[last] } else { 0 })
}
