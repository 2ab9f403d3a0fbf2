// The smallest case in which a link can be certain, possible or absent. It uses the real tracer.
import ./bounds { Bounds }
import ./calendar { date_of }
import ./ledger { Ledger }
import ./records { Head, Herd, Place, Records, Shipment }
import ./tracer { Tracer }

pub data Lesson {
  own_herd: Herd = 30,
  bought: Head = 40,
  sold: Head = 50,
  is_sold_first: Bool = false,
}

pub fn Lesson.available(self) -> Int {
  @own_herd + (if @is_sold_first { 0 } else { @bought })
}

// The ranch sells as many as were asked for, or all that it has.
pub fn Lesson.bounds(self) -> Bounds {
  places: List<Place> = [
    Place { name: "plant", kind: :plant },
    Place { name: "ranch", own_herd: @own_herd },
    Place { name: "cleared", cleared_on: :day(date_of(0)) },
  ]

  sold_on = date_of(if @is_sold_first { 1 } else { 3 })
  shipments: List<Shipment> = [
    Shipment { id: "in", date: date_of(2), from: "cleared", to: "ranch", head: @bought },
    Shipment {
      id: "out",
      date: sold_on,
      from: "ranch",
      to: "plant",
      head: min(@sold, @available()),
    },
  ]

  Tracer(Ledger(Records { places, shipments })).find(:deliveries(0)).bounds
}
