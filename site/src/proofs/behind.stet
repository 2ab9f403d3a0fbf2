// Why marks that can't be extended show exactly which loads lead to the last.
part of behind

spec fn marks_only_leads(ledger: Ledger, marks: [Bool], last: Int) -> Bool {
  require 0 <= last < ledger.loads.size

  marks.size == ledger.loads.size
    and (every i, load in ledger.loads {
      if marks[i] {
        leads_to(ledger, i, last) and load.day <= ledger.loads[last].day
      }
    })
}

// Each site's list has all its unmarked arrivals, up to a day.
spec fn has_unmarked(ledger: Ledger, marks: [Bool], unmarked: [List<Size>], by_day: Int) -> Bool {
  marks.size == ledger.loads.size
    and unmarked.size == ledger.sites.size
    and (every i, load in ledger.loads {
      marks[i] or load.day > by_day or unmarked[load.to].has(i)
    })
}

spec fn has_feeders_marked(ledger: Ledger, marks: [Bool], next: Int) -> Bool {
  require marks.size == ledger.loads.size and 0 <= next < marks.size

  every i, load in ledger.loads { marks[i] or not can_feed(ledger, load, ledger.loads[next]) }
}

spec fn marks_every_feeder(ledger: Ledger, marks: [Bool]) -> Bool {
  marks.size == ledger.loads.size
    and (every i in 0..marks.size {
      if marks[i] { has_feeders_marked(ledger, marks, i) }
    })
}

proof fn lead_goes_back(ledger: Ledger, first: Int, next: Int, last: Int) {
  require 0 <= first < ledger.loads.size and 0 <= next < ledger.loads.size
  require leads_to(ledger, next, last) and can_feed(ledger, ledger.loads[first], ledger.loads[next])
  claim leads_to(ledger, first, last)

  prove every length: Length {
    if length.hops >= 0 and leads_within(ledger, next, last, length.hops) {
      leads_within(ledger, first, last, Length { hops: length.hops + 1 }.hops)
    }
  }
}

proof fn marks_have_every_lead(ledger: Ledger, marks: [Bool], last: Int) {
  require marks_every_feeder(ledger, marks) and 0 <= last < marks.size and marks[last]
  claim every i in 0..marks.size {
    if leads_to(ledger, i, last) { marks[i] }
  }

  prove every length: Length {
    every i in 0..marks.size {
      if leads_within(ledger, i, last, length.hops) { marks[i] }
    }
  } by {
    marks_have_leads_within(ledger, marks, last, length.hops)
  }
}

proof fn marks_have_leads_within(ledger: Ledger, marks: [Bool], last: Int, hops: Int) {
  require marks_every_feeder(ledger, marks) and 0 <= last < marks.size and marks[last]
  claim every i in 0..marks.size {
    if leads_within(ledger, i, last, hops) { marks[i] }
  }

  decreases max(hops, 0)

  if hops > 0 { marks_have_leads_within(ledger, marks, last, hops - 1) }
}
