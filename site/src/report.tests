import random
import ./cases { in_2024 }
import ./helpers { plant, ranch, shipment_on, staying }
import ./ledger { Ledger }
import ./model/ground_rules { as_trusted, is_within_stay, place_called }
import ./model/worlds {
  Ranch, Trip, busy_world, circling_world, downhill_world, ranch_count, small_world, with_stays,
}
import ./records { Records, Shipment }

// Each shipment's warning by its ID, as it's read back from the file.
fn warnings(records: Records) -> Map<Text, Text> {
  tracer = Tracer(Ledger(records))
  file = report_csv(List.filled_by(records.shipments.size, i => file_row(tracer, i)))
  var reader = csv.named_reader(file, ','), found = Map<Text, Text>()
  while reader.next() {
    found[reader.get("id") else panic("no ID")] = reader.get("warning") else panic("no warning")
  }

  found
}

test "a warning names three ranches at most, in the order of the places" {
  records = Records {
    places: ["E", "D", "C", "B", "A"].map(name => ranch(name, 0)) + [ranch("H", none), plant("P")],
    shipments: [
      shipment_on("2024-01-05", "S1", "E", "D", 30),
      shipment_on("2024-01-05", "S2", "D", "E", 30),
      shipment_on("2024-02-01", "S3", "A", "H", 10),
      shipment_on("2024-02-01", "S4", "B", "H", 10),
      shipment_on("2024-02-01", "S5", "C", "H", 10),
      shipment_on("2024-02-02", "S6", "H", "D", 5),
      shipment_on("2024-03-01", "S7", "D", "P", 5),
    ],
  }

  expect warnings(records).values()
    == ["E; D", "E; D", "A", "B", "C", "C; B; A", "E; D; C; and 2 more"].map(
      names => "Counts don't add up at {names}"
    )
}

test "a reported ranch lies behind a shipment only by a chain that keeps the stays" {
  records = in_2024(
    [ranch("A", 10), staying(ranch("F", none), none, 60)],
    [("01-01", "A", "F", 200), ("03-01", "F", "P", 20), ("03-02", "F", "P", 20)],
  )

  expect warnings(records).values() == ["Counts don't add up at A", "Counts don't add up at A", ""]
}

// The rule, worked out slowly from the rows.
fn expected_warning(records: Records, last: Shipment) -> Text {
  kept = as_trusted(records)
  var leading: List<Shipment> = [last]
  for _ in records.shipments {
    leading = records.shipments.filter(it => {
      place = place_called(kept, it.to)
      it == last
        or leading.any(next => it.to == next.from and is_within_stay(place, it.date, next.date))
    })
  }

  // The ranches that are reported are those whose counts are dropped.
  names = records.places
    .filter(place => not kept.places.has(place) and leading.any(it => it.from == place.name))
    .map(place => place.name)

  match names {
    [] => ""
    [a, b, c, _, ..] => "Counts don't add up at {a}; {b}; {c}; and {names.size - 3} more"
    else => "Counts don't add up at {names.join("; ")}"
  }
}

test "each row warns of just the reported ranches that lie behind it" (
  ranches: [Ranch; ranch_count],
  trips: List<Trip>,
  seed: u64,
) {
  var rng = random.new(seed)
  for world in [
    small_world(ranches, trips),
    busy_world(edit rng),
    downhill_world(edit rng),
    circling_world(edit rng),
  ] {
    for records in [world, with_stays(world, edit rng)] {
      expect warnings(records)
        == Map.of(records.shipments, it => (it.id, expected_warning(records, it)))
    }
  }
}
