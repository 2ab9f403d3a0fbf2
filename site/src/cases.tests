// Records that several tests use. Their shipments are in 2024, a leap year.
import ./helpers { cleared_in, plant, ranch, shipment_on, staying }
import ./records { Days, Place, Records }

pub fn long_cleared(name: Str) -> Place { cleared_in(name, "2023-01-01") }

// The plant P and the cleared ranch X come first among the places. The IDs are S1, S2 and so on.
pub fn in_2024(ranches: [Place], rows: [(Str, Str, Str, Int)]) -> Records {
  var records = Records { places: [plant("P"), long_cleared("X")] + ranches }
  for i, (date, from, to, head) in rows {
    records.shipments.push(shipment_on("2024-{date}", "S{i + 1}", from, to, head))
  }

  records
}

// F delivers 29, 30, 90 and 91 days after cattle came from X.
pub fn four_deliveries(shortest: Days?, longest: Days?) -> Records {
  in_2024(
    [staying(ranch("F", none), shortest, longest)],
    [
      ("03-01", "X", "F", 40), ("03-30", "F", "P", 10), ("03-31", "F", "P", 10),
      ("05-30", "F", "P", 10), ("05-31", "F", "P", 10),
    ],
  )
}

// Of F's three arrivals, the first is too early for its delivery and the last too late.
pub fn fattener(delivered: Int) -> Records {
  in_2024(
    [staying(ranch("F", 5), 60, 120), ranch("C", none)],
    [
      ("01-01", "C", "F", 50),
      ("04-01", "X", "F", 40),
      ("06-20", "C", "F", 50),
      ("07-01", "F", "P", delivered),
    ],
  )
}

// A's whole herd goes to X, and comes back on 1 July.
pub fn homecoming(delivered_on: Str) -> Records {
  in_2024(
    [staying(ranch("A", 10), 20, 30)],
    [("01-01", "A", "X", 10), ("07-01", "X", "A", 10), (delivered_on, "A", "P", 10)],
  )
}

// X was cleared in this month or year, or on this day.
pub fn with_x_cleared(date: Str, take records: Records) -> Records {
  records.places[1] = cleared_in("X", date)
  records
}

// X was cleared in February. It sends 30 to F, which has 10 of its own and delivers 35.
pub fn february_clearing(sent_on: Str) -> Records {
  with_x_cleared(
    "2024-02",
    in_2024([ranch("F", 10)], [(sent_on, "X", "F", 30), ("04-01", "F", "P", 35)]),
  )
}

// P has 150 possible links, and then a certain one.
pub fn busy_buyer() -> Records {
  names = List.filled_by(150, i => "R{i + 1}")
  var rows: List<(Str, Str, Str, Int)> = [("02-01", "Y", "F", 30), ("12-01", "F", "P", 30)]
  for name in names { rows += [("02-01", "X", name, 5), ("03-01", name, "P", 10)] }
  in_2024([long_cleared("Y"), ranch("F", 0)] + names.map(name => ranch(name, none)), rows)
}
