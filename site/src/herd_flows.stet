// The ways in which cattle of one kind could have gone through the stops, going by the head counts.
// The narrowest part of a flow along them names the facts that give ceiling.stet its best limit.
// This takes no notice of the stays, which are left to stay_flows.stet.
import ./calendar { Day }
import ./cattle { Cattle }
import ./ceiling { Fact }
import ./flows { Network, Supply, Way }
import ./ledger { Ledger }
import ./stops { Stop, Timetable }

pub fn herd_network(ledger: Ledger, timetable: Timetable, cattle: Cattle) -> Network {
  Network(
    timetable.stops.size,
    rides(ledger, timetable, cattle) + waits(ledger, timetable.stops, cattle),
  )
}

// Once a ranch is cleared it makes grazed cattle and passes on no others, so what it has received
// no longer matters.
fn passes_on(ledger: Ledger, stop: Stop, cattle: Cattle) -> Bool {
  match cattle {
    :grazed => not ledger.may_be_after_clearing(stop.site, stop.day)
    :other => not ledger.is_after_clearing(stop.site, stop.day)
  }
}

fn rides(ledger: Ledger, timetable: Timetable, cattle: Cattle) -> List<Way> {
  var ways = List<Way>()
  for i, load in ledger.loads {
    leg = timetable.legs[i]
    if passes_on(ledger, timetable.stops[leg.from], cattle) {
      ways.push(Way { from: :node(leg.from), to: leg.to, limit: load.head, load: i })
    } else if cattle == :grazed {
      ways.push(Way { from: :origin(load.from), to: leg.to, limit: load.head, load: i })
    }
  }

  ways
}

fn waits(ledger: Ledger, stops: [Stop], cattle: Cattle) -> List<Way> {
  var ways = List<Way>()
  for i, stop in stops {
    if not passes_on(ledger, stop, cattle) { continue }
    if stop.is_first and cattle == :other {
      ways.push(Way { from: :origin(stop.site), to: i, limit: ledger.sites[stop.site].own_herd })
    }

    if stop.next is some(next) {
      ways.push(Way { from: :node(i), to: next, limit: stop.herd })
    }
  }

  ways
}

// A stop has room if more cattle could get from it to the goal. Where a ranch's run of such stops
// ends, it ran out of these cattle. Where a run begins, they already made up its whole herd.
//
// A run of others gives one fact for both its ends. By itself, its beginning would be a fact about
// grazed cattle, which needn't hold within the month or year of a clearing.
pub fn bottlenecks(stops: [Stop], supply: Supply, cattle: Cattle) -> List<Fact> {
  var facts = List<Fact>(), run_starts = Map<Size, Day>()
  for i, stop in stops {
    has_room = supply.has_room[i]
    next_has_room = stop.next is some(next) and supply.has_room[next]
    if has_room == next_has_room { continue }
    Stop { site, day, .. } = stop
    if has_room {
      facts.push(Fact { site, day, cattle, since: run_starts.get(site) })
    } else if cattle == :grazed {
      facts.push(Fact { site, day, cattle: :other })
    } else {
      run_starts[site] = day
    }
  }

  facts
}
