// Why marks that can't be extended show exactly which loads lead to the last.
part of behind

spec fn marks_only_leads(ledger: Ledger, marks: [Bool], last: Int) -> Bool {
  require 0 <= last < ledger.loads.size

  marks.size == ledger.loads.size
    and (every i, load in ledger.loads {
      if marks[i] {
        leads_to(ledger, i, last) and load.day <= ledger.loads[last].day
      }
    })
}

proof fn lead_goes_back(ledger: Ledger, first: Int, next: Int, last: Int) {
  require 0 <= first < ledger.loads.size and 0 <= next < ledger.loads.size
  require leads_to(ledger, next, last) and can_feed(ledger, ledger.loads[first], ledger.loads[next])
  claim leads_to(ledger, first, last)

  prove every length: Length {
    if length.hops >= 0 and leads_within(ledger, next, last, length.hops) {
      leads_within(ledger, first, last, Length { hops: length.hops + 1 }.hops)
    }
  }
}
