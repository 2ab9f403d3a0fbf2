// A chain is a run of loads that could have carried an animal away from cleared land.
import ./ledger { Ledger, Load }
import ./rows { keeps_stay }

// Whether an animal could have come on this load and then left on the next.
pub spec fn can_feed(ledger: Ledger, load: Load, next: Load) -> Bool {
  load.to == next.from
    and ledger.sites.get(next.from) is some(ranch)
    and keeps_stay(ranch.stay, load.day, next.day)
}

pub fn feeds(ledger: Ledger, load: Load, next: Load) -> Bool {
  claim result == can_feed(ledger, load, next)

  load.to == next.from and ledger.sites[next.from].stay.timing(load.day, next.day) == :in_time
}

// A chain counts only if it starts on a ranch that may have been cleared, runs in date order and
// keeps every stay.
spec fn ends_chain_within(ledger: Ledger, last: Int, hops: Int) -> Bool {
  require 0 <= last < ledger.loads.size
  decreases max(hops, 0)

  load = ledger.loads[last]
  if ledger.sites[load.from].cleared_on is some(period) and period.first <= load.day { return true }

  hops > 0
    and (any i, earlier in ledger.loads {
      can_feed(ledger, earlier, load) and ends_chain_within(ledger, i, hops - 1)
    })
}

// How long a chain is. An Int has 64 bits, but one in a spec record has no limit.
pub spec data Length { hops: Int }

pub spec fn ends_chain(ledger: Ledger, last: Int) -> Bool {
  require 0 <= last < ledger.loads.size

  any length: Length {
    length.hops >= 0 and ends_chain_within(ledger, last, length.hops)
  }
}

// Says for each load whether it's the end of some chain.
pub fn find_chained(ledger: Ledger) -> List<Bool> {
  claim result.size == ledger.loads.size
  claim every i in 0..result.size { result[i] == ends_chain(ledger, i) }

  var is_chained = ledger.loads.map(load => ledger.may_be_after_clearing(load.from, load.day))

  // One pass finds nearly all of them, but the loads of a single day may be listed in any order.
  loop {
    // No mark is ever wrong, so the marks are exact once they can't be extended.
    invariant marks_only_chains(ledger, is_chained) and marks_every_start(ledger, is_chained)

    if not extend_chains(ledger, edit is_chained) { break }
  }

  proof marks_have_every_chain(ledger, is_chained)
  is_chained
}

// Marks each load that a marked one feeds, and returns false if there were none to add.
fn extend_chains(ledger: Ledger, edit marks: List<Bool>) -> Bool {
  proved require marks.size == ledger.loads.size and marks_only_chains(ledger, marks)
  claim marks.size == ledger.loads.size and marks_only_chains(ledger, marks)
  claim every i in 0..marks.size {
    if (old marks)[i] { marks[i] }
  }

  claim result or marks_every_fed_load(ledger, marks)

  var has_grown = false
  for at, load in ledger.loads {
    invariant marks.size == ledger.loads.size and marks_only_chains(ledger, marks)

    if marks[at] { continue }
    feeder = marked_feeder(ledger, marks, load) else continue
    proof chain_goes_on(ledger, feeder, at)
    marks[at] = true
    has_grown = true
  }

  has_grown
}

fn marked_feeder(ledger: Ledger, marks: [Bool], next: Load) -> Size? {
  require marks.size == ledger.loads.size
  claim if result is some(i) {
    i < marks.size and marks[i] and can_feed(ledger, ledger.loads[i], next)
  }

  claim if result is none {
    every i, load in ledger.loads { not (marks[i] and can_feed(ledger, load, next)) }
  }

  for i, load in ledger.loads {
    if marks[i] and feeds(ledger, load, next) { return i }
  }

  none
}

spec fn marks_only_chains(ledger: Ledger, marks: [Bool]) -> Bool {
  require marks.size == ledger.loads.size

  every i in 0..marks.size {
    if marks[i] { ends_chain(ledger, i) }
  }
}

spec fn marks_every_start(ledger: Ledger, marks: [Bool]) -> Bool {
  require marks.size == ledger.loads.size

  every i, load in ledger.loads {
    if ledger.may_be_after_clearing(load.from, load.day) { marks[i] }
  }
}

spec fn is_fed(ledger: Ledger, marks: [Bool], next: Int) -> Bool {
  require marks.size == ledger.loads.size and 0 <= next < marks.size

  any i, load in ledger.loads { marks[i] and can_feed(ledger, load, ledger.loads[next]) }
}

spec fn marks_every_fed_load(ledger: Ledger, marks: [Bool]) -> Bool {
  require marks.size == ledger.loads.size

  every i in 0..marks.size { marks[i] or not is_fed(ledger, marks, i) }
}

pub proof fn chain_goes_on(ledger: Ledger, last: Int, next: Int) {
  require 0 <= last < ledger.loads.size and 0 <= next < ledger.loads.size
  require ends_chain(ledger, last) and can_feed(ledger, ledger.loads[last], ledger.loads[next])
  claim ends_chain(ledger, next)

  prove every length: Length {
    if length.hops >= 0 and ends_chain_within(ledger, last, length.hops) {
      ends_chain_within(ledger, next, Length { hops: length.hops + 1 }.hops)
    }
  }
}

proof fn marks_have_every_chain(ledger: Ledger, marks: [Bool]) {
  require marks.size == ledger.loads.size
  require marks_every_start(ledger, marks) and marks_every_fed_load(ledger, marks)
  claim every i in 0..marks.size {
    if ends_chain(ledger, i) { marks[i] }
  }

  prove every length: Length {
    every i in 0..marks.size {
      if ends_chain_within(ledger, i, length.hops) { marks[i] }
    }
  } by {
    marks_have_chains_within(ledger, marks, length.hops)
  }
}

proof fn marks_have_chains_within(ledger: Ledger, marks: [Bool], hops: Int) {
  require marks.size == ledger.loads.size
  require marks_every_start(ledger, marks) and marks_every_fed_load(ledger, marks)
  claim every i in 0..marks.size {
    if ends_chain_within(ledger, i, hops) { marks[i] }
  }

  decreases max(hops, 0)

  if hops > 0 { marks_have_chains_within(ledger, marks, hops - 1) }
}
