// The records in the form that the rules work on. Places and shipments are known by their
// positions, dates are day numbers, and shipments are in date order.
import ./records { Head, Herd, Kind, Records }

pub type Day = Int

// `own_herd` is none if the herd wasn't counted, or if the shipments show that the count is wrong.
pub data Site { name: Text, kind: Kind, own_herd: Herd?, cleared_on: Day? }
pub data Load { id: Text, day: Day, from: Size, to: Size, head: Head }

// The first day by which a ranch had shipped more cattle than the records gave it.
pub data Shortfall { site: Size, day: Day, head: Int }

pub type Ledger {
  pub readonly sites: List<Site>,
  pub readonly loads: List<Load>,
  pub readonly shortfalls: List<Shortfall>,
} where loads.all(load => load.from < sites.size and load.to < sites.size)

// The records must have been checked.
pub fn Ledger.new(records: Records) -> Ledger {
  var sites = records.places.map(place => Site {
    name: place.name,
    kind: place.kind,
    own_herd: place.own_herd,
    cleared_on: place.cleared_on.map(date => Int(date.day_number())),
  })

  loads = loads_by_day(records)
  shortfalls = find_shortfalls(sites, loads)

  // A count that's too low would make a possible link look certain, so it isn't used.
  for shortfall in shortfalls { sites[shortfall.site].own_herd = none }
  Ledger { sites, loads, shortfalls }
}

fn loads_by_day(records: Records) -> List<Load> {
  var positions = Map<Text, Size>()
  for position, place in records.places { positions[place.name] = position }

  records.shipments.sorted_by(shipment => shipment.date).map(shipment => Load {
    id: shipment.id,
    day: shipment.date.day_number(),
    from: positions.get(shipment.from) else panic("the records were checked"),
    to: positions.get(shipment.to) else panic("the records were checked"),
    head: shipment.head,
  })
}

fn find_shortfalls(sites: [Site], loads: [Load]) -> List<Shortfall> {
  var found = List<Shortfall>()
  for position, site in sites {
    own_herd = site.own_herd else continue
    traffic = loads.filter(load => load.from == position or load.to == position)
    for load in traffic {
      left = own_herd + net_arrivals(traffic, position, load.day)
      if left < 0 {
        found.push(Shortfall { site: position, day: load.day, head: -left })
        break
      }
    }
  }

  found
}

// This is 1 if the load has reached the site by the end of the day, and -1 if it has left it.
pub fn Load.direction(self, site: Int, day: Day) -> Int {
  if @day > day { 0 } else if @to == site { 1 } else if @from == site { -1 } else { 0 }
}

// How many more cattle have come to a site than have left it, by the end of a day.
pub fn net_arrivals(loads: [Load], site: Int, day: Day) -> Int {
  loads.sum(load => load.direction(site, day) * load.head)
}

// Every animal in a load that left a ranch after its clearing day has been on cleared land.
pub fn Ledger.is_after_clearing(self, site: Size, day: Day) -> Bool {
  @sites[site].cleared_on is some(cleared_on) and cleared_on < day
}

// The records have no times, so a load that left on the clearing day may have gone before or after.
pub fn Ledger.may_be_after_clearing(self, site: Size, day: Day) -> Bool {
  @sites[site].cleared_on is some(cleared_on) and cleared_on <= day
}

// The positions of the loads that a site received, in date order.
pub fn Ledger.arrivals(self, site: Size) -> List<Size> {
  var found = List<Size>()
  for position, load in @loads {
    if load.to == site { found.push(position) }
  }

  found
}
