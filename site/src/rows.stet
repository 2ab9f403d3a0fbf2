// What the records say, read straight from their rows. Nothing in this file runs: it's what the
// ledger is judged by.
import ./records { Place, Records, Shipment }

// What a shipment says, in a form that a load can be compared with.
pub spec data Row { id: Str, day: Int, from: Str, to: Str, head: Int }

pub spec fn shipment_row(shipment: Shipment) -> Row {
  Shipment { id, date, from, to, head } = shipment
  Row { id, day: date.day_number(), from, to, head }
}

// How many more cattle a place has shipped than it has received, by the end of a day.
pub spec fn net_shipped(records: Records, name: Str, day: Int) -> Int {
  records.shipments.sum(shipment => outflow(shipment_row(shipment), name, day))
}

pub spec fn outflow(row: Row, name: Str, day: Int) -> Int {
  if row.day > day { return 0 }
  (if row.from == name { row.head } else { 0 }) - (if row.to == name { row.head } else { 0 })
}

// The shipments contradict a count if, by the end of some day, the ranch has sent more than it had.
pub spec fn is_miscounted(records: Records, place: Place) -> Bool {
  place.own_herd is some(herd) and any day: Int { net_shipped(records, place.name, day) > herd }
}
