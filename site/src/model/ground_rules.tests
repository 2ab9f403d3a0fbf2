// What the slow models share. They read the records' own rows, and use none of the page's rules,
// except to learn which counts it has dropped.
import time
import ../ledger { Ledger }
import ../records { Place, Records, Shipment }

// This stands for a herd that nobody has counted.
pub const plenty = 99

pub fn place_called(records: Records, name: Str) -> Place {
  records.places.first_where(place => place.name == name) else panic("no such place")
}

// The forest fell at some moment of the day, month or year that's given, and nobody knows which.
pub type Era = forest | either | cleared

pub fn era(place: Place, date: time.Date) -> Era {
  clearing = place.cleared_on else return :forest
  (now, given): ((Int, Int, Int), (Int, Int, Int)) = match clearing {
    :day(it) => ((date.year, date.month, date.day), (it.year, it.month, it.day))
    :month(it) => ((date.year, date.month, 0), (it.year, it.month, 0))
    :year(year) => ((date.year, 0, 0), (year, 0, 0))
  }

  if now < given { :forest } else if now == given { :either } else { :cleared }
}

pub fn is_within_stay(place: Place, arrived: time.Date, left: time.Date) -> Bool {
  days = left.day_number() - arrived.day_number()
  days >= (place.shortest_stay else 0)
    and not (place.longest_stay is some(longest) and days > longest)
}

// The records without the herd counts and stays of the ranches that the page reports.
pub fn as_trusted(records: Records) -> Records {
  var trusted = copy records
  for i, site in Ledger(records).sites {
    trusted.places[i].own_herd = site.own_herd
    trusted.places[i].shortest_stay = site.stay.shortest
    trusted.places[i].longest_stay = site.stay.longest
  }

  trusted
}

// A ranch with stays keeps each day's arrivals apart. Any other puts them in with its own herd.
pub data Pen { place: Text, arrived: time.Date? = none }

pub fn pen_for(records: Records, shipment: Shipment) -> Pen {
  place = place_called(records, shipment.to)
  has_stays = place.shortest_stay is not none or place.longest_stay is not none
  Pen { place: place.name, arrived: if has_stays { shipment.date } else { none } }
}

pub fn can_load(records: Records, pen: Pen, shipment: Shipment) -> Bool {
  if pen.place != shipment.from { return false }
  arrived = pen.arrived else return true
  is_within_stay(place_called(records, pen.place), arrived, shipment.date)
}

// Every way to take so many head from pens of these sizes.
pub fn splits(sizes: [Int], head: Int) -> List<List<Int>> {
  var found: List<List<Int>> = [[]]
  for size in sizes {
    for taken in replace(edit found, []) {
      for more in 0..=min(size, head - taken.sum()) { found.push(taken + [more]) }
    }
  }

  found.filter(taken => taken.sum() == head)
}
