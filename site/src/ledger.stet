// The records in the form that the rules work on. Places and shipments are known by their
// positions, dates are day numbers, and shipments are in date order.
import time
import ./calendar { Day }
import ./circles { Gridlock, find_gridlocks }
import ./clearing { Clearing }
import ./records { Head, Herd, Kind, Place, Records, is_well_formed }
import ./rows { Row, falls_within, is_miscounted, outflow, shipment_row, stated_stay, uncovered }
import ./stays { Stay, stay_at }
import ./stock { excess, first_shortfall, is_first_shortfall, never_runs_short, ready_on, sent_on }

part proofs/ledger

// The first and last days on which a ranch's forest could have fallen.
pub data Period { first: Day, last: Day, given: Clearing } where first <= last

// `own_herd` is none if the herd wasn't counted, or if the shipments put the count in doubt. In
// that case the stay is dropped too.
pub data Site { name: Text, kind: Kind, own_herd: Herd?, cleared_on: Period?, stay: Stay }
pub data Load { id: Text, day: Day, from: Size, to: Size, head: Head }

// The first day by which a ranch had shipped more cattle than the records gave it, within its
// stays, and the fewest head that were missing.
pub data Shortfall { site: Size, day: Day, head: Int }

pub type Ledger {
  pub readonly sites: List<Site>,
  pub readonly loads: List<Load>,
  pub readonly shortfalls: List<Shortfall>,
  pub readonly gridlocks: List<Gridlock>,
} where loads.all(load => load.from < sites.size and load.to < sites.size)
  claim is_in_date_order(@loads)

// The records must have been checked.
pub fn Ledger.new(records: Records) -> Ledger {
  // The sites are the places, in the same order.
  claim result.sites.size == records.places.size
  claim every i, place in records.places {
    site = result.sites[i]
    (site.name, site.kind) == (place.name, place.kind)
      and site.cleared_on?.given == place.cleared_on
      and (if site.cleared_on is some(period) { has_the_days_given(period) })
  }

  // The loads are the shipments, each once.
  claim are_the_shipments(records, result.loads)

  // A ranch's herd count and stays are dropped if it's reported, and are otherwise kept.
  claim every i, place in records.places {
    is_reported =
      result.shortfalls.any(it => it.site == i) or result.gridlocks.any(it => it.sites.has(i))
    result.sites[i].own_herd == (if is_reported { none } else { place.own_herd })
      and result.sites[i].stay == (if is_reported { Stay {} } else { stated_stay(place) })
  }

  // Each ranch that fell short is reported, with the first day that it did, and by how much.
  claim if is_well_formed(records) {
    every i, place in records.places {
      result.shortfalls.any(it => it.site == i) == is_miscounted(records, place)
    }
  }

  claim if is_well_formed(records) {
    every it in result.shortfalls { is_true_to(records, it) }
  }

  var sites = records.places.map(place => Site {
    name: place.name,
    kind: place.kind,
    own_herd: place.own_herd,
    cleared_on: place.cleared_on.map(period_of),
    stay: stay_at(place),
  })

  loads = loads_by_day(records)
  shortfalls = find_shortfalls(sites, loads)
  prove every i in 0..records.places.size {
    if is_well_formed(records) { has_same_excess(records, loads, i) }
  } by {
    excesses_match_records(records, loads, i)
  }

  spec counted = sites

  for at, shortfall in shortfalls {
    invariant every i, site in counted {
      sites[i].own_herd
          == (if shortfalls[..at].any(it => it.site == i) { none } else { site.own_herd })
        and sites[i].stay
          == (if shortfalls[..at].any(it => it.site == i) { Stay {} } else { site.stay })
    }

    sites[shortfall.site].distrust()
  }

  gridlocks = find_gridlocks(sites, loads)
  for i in 0..sites.size {
    if gridlocks.any(it => it.sites.has(i)) { sites[i].distrust() }
  }

  Ledger { sites, loads, shortfalls, gridlocks }
}

fn period_of(given: Clearing) -> Period {
  claim result.given == given and has_the_days_given(result)

  Period { first: given.first_date().day_number(), last: given.last_date().day_number(), given }
}

// Either could be what's wrong, and could make a possible link look certain, so neither is used.
fn Site.distrust(edit self) {
  @own_herd = none
  @stay = Stay {}
}

fn loads_by_day(records: Records) -> List<Load> {
  claim is_in_date_order(result) and are_the_shipments(records, result)

  var positions = Map<Text, Size>()
  for position, place in records.places {
    invariant every name, site in positions {
      site < records.places.size and records.places[site].name == name
    }

    positions[place.name] = position
  }

  by_date = records.shipments.sorted_by(shipment => shipment.date)
  loads = by_date.map(shipment => Load {
    id: shipment.id,
    day: shipment.date.day_number(),
    from: positions.get(shipment.from) else panic("the records were checked"),
    to: positions.get(shipment.to) else panic("the records were checked"),
    head: shipment.head,
  })

  prove identical(loads.map(load => load_row(records.places, load)), by_date.map(shipment_row))
  proof permutation_map(by_date, records.shipments, shipment_row)
  loads
}

fn find_shortfalls(sites: [Site], loads: [Load]) -> List<Shortfall> {
  proved require is_in_date_order(loads)
  claim every it in result {
    it.site < sites.size
      and sites[it.site].own_herd is some(herd)
      and is_first_shortfall(loads, sites[it.site].stay, herd, it)
  }

  claim every i, site in sites {
    result.any(it => it.site == i)
      or (if site.own_herd is some(herd) { never_runs_short(loads, i, site.stay, herd) })
  }

  var found = List<Shortfall>()
  for position, site in sites {
    own_herd = site.own_herd else continue
    if first_shortfall(loads, position, site.stay, own_herd) is some(shortfall) {
      found.push(shortfall)
    }
  }

  found
}

// This is 1 if the load has reached the site by the end of the day, and -1 if it has left it.
pub fn Load.direction(self, site: Int, day: Day) -> Int {
  if @day > day { 0 } else if @to == site { 1 } else if @from == site { -1 } else { 0 }
}

// How many more cattle have come to a site than have left it, by the end of a day.
pub fn net_arrivals(loads: [Load], site: Int, day: Day) -> Int {
  claim result == balance(loads, site, day)

  loads.sum(load => load.direction(site, day) * load.head)
}

// Every animal in a load that left a ranch after its clearing's last day has been on cleared land.
pub fn Ledger.is_after_clearing(self, site: Size, day: Day) -> Bool {
  @sites[site].cleared_on is some(period) and period.last < day
}

// A load that left within the clearing's day, month or year may have gone before or after.
pub fn Ledger.may_be_after_clearing(self, site: Size, day: Day) -> Bool {
  @sites[site].cleared_on is some(period) and period.first <= day
}

pub fn Ledger.has_stays(self) -> Bool { @sites.any(site => site.stay.is_given()) }

// The ranches whose counts don't add up: those that fell short, and those in a stuck circle.
pub spec fn Ledger.reports(self, site: Size) -> Bool {
  @shortfalls.any(it => it.site == site) or @gridlocks.any(it => it.sites.has(site))
}

pub fn Ledger.reported_sites(self) -> Set<Size> {
  claim every site: Size { result.has(site) == @reports(site) }

  Set.of(@shortfalls.map(it => it.site) + @gridlocks.flat_map(it => it.sites))
}

// The positions of the loads that a site received, in date order.
pub fn Ledger.arrivals(self, site: Size) -> List<Size> {
  var found = List<Size>()
  for position, load in @loads {
    if load.to == site { found.push(position) }
  }

  found
}

// Says for each site whether it sent one of the marked loads.
pub fn Ledger.senders(self, marks: [Bool]) -> List<Bool> {
  require marks.size == @loads.size
  claim result.size == @sites.size
  claim every site in 0..@sites.size {
    result[site] == (any i, load in @loads { marks[i] and load.from == site })
  }

  var found = List.filled(@sites.size, false)
  for at, load in @loads {
    if marks[at] { found[load.from] = true }
  }

  found
}

pub spec fn is_in_date_order(loads: [Load]) -> Bool {
  every later in 0..loads.size {
    every earlier in 0..later { loads[earlier].day <= loads[later].day }
  }
}

spec fn has_the_days_given(period: Period) -> Bool {
  every date: time.Date {
    (period.first <= date.day_number() <= period.last) == falls_within(date, period.given)
  }
}

spec fn are_the_shipments(records: Records, loads: [Load]) -> Bool {
  places = records.places
  loads.all(load => load.from < places.size and load.to < places.size)
    and is_permutation(
      loads.map(load => load_row(places, load)),
      records.shipments.map(shipment_row),
    )
}

spec fn load_row(places: [Place], load: Load) -> Row {
  Load { id, day, from, to, head } = load
  Row { id, day, from: name_at(places, from), to: name_at(places, to), head }
}

spec fn name_at(places: [Place], site: Size) -> Str {
  if site < places.size { places[site].name } else { "" }
}

spec fn is_true_to(records: Records, shortfall: Shortfall) -> Bool {
  place = records.places.get(shortfall.site) else return false
  herd = place.own_herd else return false
  shortfall.head > 0
    and (any days: List<Int> {
      uncovered(records, place, days, shortfall.day) == herd + shortfall.head
    })
    and (every days: List<Int> {
      uncovered(records, place, days, shortfall.day) <= herd + shortfall.head
    })
    and (every days: List<Int> {
      every day: Day {
        if day < shortfall.day { uncovered(records, place, days, day) <= herd }
      }
    })
}
