// What the records say, read straight from their rows. Nothing in this file runs: it's what the
// ledger is judged by.
import time
import ./clearing { Clearing }
import ./records { Place, Records, Shipment }
import ./stays { Stay }

// What a shipment says, in a form that a load can be compared with.
pub spec data Row { id: Str, day: Int, from: Str, to: Str, head: Int }

pub spec fn shipment_row(shipment: Shipment) -> Row {
  Shipment { id, date, from, to, head } = shipment
  Row { id, day: date.day_number(), from, to, head }
}

// Whether a ranch with this clearing date could have been cleared on that day.
pub spec fn falls_within(date: time.Date, clearing: Clearing) -> Bool {
  match clearing {
    :day(day) => date == day
    :month(month) => date.year == month.year and date.month == month.month
    :year(year) => date.year == year
  }
}

// Whether an animal that arrived at a ranch on one day may leave it on another.
pub spec fn keeps_stay(stay: Stay, arrived: Int, left: Int) -> Bool {
  arrived <= left
    and (if stay.shortest is some(shortest) { left - arrived >= shortest })
    and (if stay.longest is some(longest) { left - arrived <= longest })
}

// Of the rows up to a day, this is what a place shipped on some chosen days, less every arrival
// that could have left on one of them. At least so many had to come from its own herd. By Hall's
// marriage theorem, the most that any choice of days gives is also enough to fill all its trucks.
pub spec fn uncovered(records: Records, place: Place, days: [Int], by_day: Int) -> Int {
  records.shipments.sum(shipment => outflow(shipment_row(shipment), place, days, by_day))
}

pub spec fn outflow(row: Row, place: Place, days: [Int], by_day: Int) -> Int {
  if row.day > by_day { return 0 }
  can_leave = any day in days { keeps_stay(stated_stay(place), row.day, day) }
  (if row.from == place.name and days.has(row.day) { row.head } else { 0 })
    - (if row.to == place.name and can_leave { row.head } else { 0 })
}

pub spec fn stated_stay(place: Place) -> Stay {
  Stay { shortest: place.shortest_stay, longest: place.longest_stay }
}

// The shipments contradict a count if the ranch's own herd couldn't have made up what was lacking.
pub spec fn is_miscounted(records: Records, place: Place) -> Bool {
  place.own_herd is some(herd) and any days: List<Int> {
    any day: Int { uncovered(records, place, days, day) > herd }
  }
}
