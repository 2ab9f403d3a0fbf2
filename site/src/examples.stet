// Chooses a supply that can be given as an example of a bound. One search ignores the stays, and
// the other what filled the rest of each truck, so either may name a source that's ruled out.
import ./cattle { Cattle }
import ./circles { find_gridlocks }
import ./flows { Supply }
import ./ledger { Ledger, Load, Site }
import ./stays { Stay }
import ./stock { departures_from, own_needed }
import ./tracer { Finding }

// After a round trip, even this example may fit no order of the trucks.
pub fn find_example(ledger: Ledger, finding: Finding, cattle: Cattle) -> Supply? {
  bounds = finding.bounds
  head = if cattle == :grazed { bounds.most } else { bounds.head - bounds.least }
  supplies = try (if cattle == :grazed { finding.grazed } else { finding.others })
  if is_example(ledger, supplies.by_herds, cattle, head) { return supplies.by_herds }
  by_stays = try supplies.by_stays
  if is_example(ledger, by_stays, cattle, head) { by_stays } else { none }
}

fn is_example(ledger: Ledger, supply: Supply, cattle: Cattle, head: Int) -> Bool {
  supply.head() == head and (not ledger.has_stays() or fits_stays(ledger, supply, cattle))
}

// The supply's cattle have to keep the stays by themselves, and so do all the rest without them.
fn fits_stays(ledger: Ledger, supply: Supply, cattle: Cattle) -> Bool {
  (followed, rest) = split_loads(ledger, supply, cattle)
  var raised = List.filled(ledger.sites.size, 0), sites = copy ledger.sites
  if cattle == :other {
    for origin in supply.origins { raised[origin.site] = origin.head }
  }

  for i in Set.of(supply.parties.map(party => ledger.loads[party.load].from)) {
    stay = ledger.sites[i].stay
    if own_needed(departures_from(followed, i, stay)) > raised[i] { return false }
    own_herd = ledger.sites[i].own_herd else continue
    if own_needed(departures_from(rest, i, stay)) > own_herd - raised[i] { return false }
    sites[i].own_herd = own_herd - raised[i]
  }

  sites.push(Site { name: "", kind: :ranch, own_herd: none, cleared_on: none, stay: Stay {} })
  find_gridlocks(sites, rest).is_empty()
}

// Returns the loads of the supply's cattle, and those of the rest. Cattle pass from one list to the
// other by way of an extra site, as they leave cleared land and as they reach their goal.
fn split_loads(ledger: Ledger, supply: Supply, cattle: Cattle) -> (List<Load>, List<Load>) {
  elsewhere = ledger.sites.size
  parties = Map.of(supply.parties, party => (party.load, party))
  var followed = List<Load>(), rest = List<Load>()
  for i, load in ledger.loads {
    party = parties.get(i) else {
      rest.push(load)
      continue
    }

    if party.head < load.head { rest.push(Load { ..load, head: load.head - party.head }) }
    var share = Load { ..load, head: party.head }
    if cattle == :grazed and ledger.may_be_after_clearing(load.from, load.day) {
      rest.push(Load { ..share, to: elsewhere })
      share.from = elsewhere
    }

    if party.is_chosen {
      rest.push(Load { ..share, from: elsewhere })
      share.to = elsewhere
    }

    followed.push(share)
  }

  (followed, rest)
}
