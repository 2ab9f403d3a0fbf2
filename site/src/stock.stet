// Whether one ranch could have filled its trucks. It does best to send the arrivals that have
// waited longest, and to keep its own herd for last, since only those can leave at any time.
import ./calendar { Day }
import ./ledger { Load, Shortfall, is_in_date_order }
import ./records { Herd }
import ./rows { keeps_stay }
import ./stays { Stay }

part proofs/stock

// All that left a ranch on one day. Of the cattle that it had ever received, the first `ready` had
// been there long enough, but the first `overstayed` too long.
pub data Departure { day: Day, head: Int, overstayed: Int, ready: Int }

// How many of its own a ranch has sent, and how many arrivals it has sent or can no longer send.
data Used { own: Int = 0, arrivals: Int = 0 }

fn Used.fill(edit self, departure: Departure) {
  wanted = max(@arrivals, departure.overstayed) + departure.head
  @arrivals = min(wanted, departure.ready)
  @own += wanted - @arrivals
}

// The smallest own herd that would do.
pub fn own_needed(departures: [Departure]) -> Int {
  var used = Used {}
  for departure in departures { used.fill(departure) }
  used.own
}

pub fn first_shortfall(loads: [Load], site: Size, stay: Stay, own_herd: Herd) -> Shortfall? {
  require stay.is_sound()
  proved require is_in_date_order(loads)
  claim if result is some(it) {
    it.site == site and is_first_shortfall(loads, stay, own_herd, it)
  }

  claim if result is none { never_runs_short(loads, site, stay, own_herd) }

  var used = Used {}
  plan = departures_from(loads, site, stay)
  for at, departure in plan {
    invariant used.own == own_after(plan, at) <= own_herd
      and used.arrivals == arrivals_after(plan, at)

    used.fill(departure)
    if used.own > own_herd {
      proof no_days_need_more(loads, site, stay, plan, at)
      proof no_days_need_more(loads, site, stay, plan, at + 1)
      proof some_days_need_all(loads, site, stay, plan, at + 1)
      return Shortfall { site, day: departure.day, head: used.own - own_herd }
    }
  }

  proof no_days_need_more(loads, site, stay, plan, plan.size)
  none
}

pub fn departures_from(loads: [Load], site: Size, stay: Stay) -> List<Departure> {
  claim if is_in_date_order(loads) { is_plan(loads, site, stay, result) }

  sent = loads.filter(load => load.from == site)
  received = loads.filter(load => load.to == site)
  plan = days_of(sent).map(day => departure_on(day, sent, received, stay))
  prove every it in plan { is_departure(loads, site, stay, it) } by {
    filters_keep_totals(loads, site, it.day)
    filters_keep_totals(loads, site, it.day - 1)
    filters_keep_totals(loads, site, it.day - (stay.shortest else 0))
    filters_keep_totals(loads, site, it.day - (stay.longest else 0) - 1)
  }

  plan
}

fn departure_on(day: Day, sent: [Load], received: [Load], stay: Stay) -> Departure {
  Departure {
    day,
    head: head_by(sent, day) - head_by(sent, day - 1),
    overstayed: stay.first_arrival(day).map(first => head_by(received, first - 1)) else 0,
    ready: head_by(received, stay.last_arrival(day)),
  }
}

fn days_of(loads: [Load]) -> List<Day> {
  claim every load in loads { result.has(load.day) }
  claim if is_in_date_order(loads) { is_rising(result) }

  var days = List<Day>()
  for load in loads {
    if days.last() != load.day { days.push(load.day) }
  }

  days
}

fn head_by(loads: [Load], day: Day) -> Int {
  claim result == loads.sum(load => moved_by(load, day))

  loads.sum(load => if load.day <= day { load.head } else { 0 })
}
