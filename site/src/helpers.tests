// Short ways to write records. A day is a day of January 2025.
import time
import ./ledger { Day, Ledger }
import ./records { Herd, Place, Records, Shipment }

pub fn january(day: Int) -> time.Date { time.Date.of(2025, 1, day) else panic("not in January") }
pub fn day(of_january: Int) -> Day { january(of_january).day_number() }

pub fn ranch(name: Str, own_herd: Herd?) -> Place { Place { name, own_herd } }
pub fn cleared(name: Str, day: Int) -> Place { Place { name, cleared_on: january(day) } }
pub fn plant(name: Str) -> Place { Place { name, kind: :plant } }

pub fn shipment_on(date: Str, id: Str, from: Str, to: Str, head: Int) -> Shipment {
  Shipment { id, date: time.Date.parse(date) else panic("not a date"), from, to, head }
}

// Each shipment is its day, its two ends and its head count. Their IDs are S0, S1 and so on.
pub fn records_of(places: [Place], rows: [(Int, Str, Str, Int)]) -> Records {
  var shipments = List<Shipment>()
  for i, (day, from, to, head) in rows {
    shipments.push(Shipment { id: "S{i}", date: january(day), from, to, head })
  }

  Records { places, shipments }
}

pub fn ledger_of(places: [Place], rows: [(Int, Str, Str, Int)]) -> Ledger {
  Ledger(records_of(places, rows))
}
