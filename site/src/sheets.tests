import ./helpers { cleared, plant, ranch, records_of }
import ./sample { sample_records }

const two_places = "name,kind,own_herd,cleared_on\nA,ranch,,\nP,plant,,\n"

fn problems(places: Str, shipments: Str) -> List<Text> {
  _ = Sheets { places, shipments }.records() catch e { return e.problems }
  []
}

test "the sample can be read" {
  expect sample_records().places.size == 18 and sample_records().shipments.size == 30
}

test "what's written reads back the same" {
  name = each("Água, \"Fria\"", "=SUM(A1)", "'quoted", "a;b;c;d;e;f")
  records = records_of([ranch(name, 0), cleared("X", 3), plant("P")], [(4, name, "P", 12)])
  expect Sheets(records).records() == records
}

test "any rows that are accepted can be downloaded, and load again unchanged" (
  typed: Place,
  shipment: Shipment,
) {
  place = Place { ..typed, name: unicode.trim(typed.name), kind: :ranch }
  records = Records {
    places: [place, plant("The plant")],
    shipments: [
      Shipment { ..shipment, id: unicode.trim(shipment.id), from: place.name, to: "The plant" },
    ],
  }

  _ = records.checked() catch _ {
    expect Sheets(records).records() fails Unreadable { .. }
    return
  }

  expect Sheets(records).records() == records
}

test "a spreadsheet's own habits are accepted" {
  places = "\u{feff}Kind;Name;Cleared on;Own herd;Notes\r\nRanch; X ;2025-01-03;;hi\r\n;;;;\r\n"
  expect Sheets { places, shipments: "" }.records().places == [cleared("X", 3)]
}

test "every bad row is reported by its number" {
  rows = "S1,2025-02-30,A,P,5\nS2,2025-02-01,A,P,5\nS3,2025-02-01,A,P,2.5\nS4,2025-02-01,B,P,5\nS5,2025-02-01,A,P,0"
  expect problems(two_places, "id,date,from,to,head\n{rows}") == [
    "Shipments, row 2: “2025-02-30” isn't a date such as 2025-03-31.",
    "Shipments, row 4: The head count must be a whole number from 1 to 1000000.",
    "Shipments, row 5: There's no place called B.",
    "Shipments, row 6: The head count must be a whole number from 1 to 1000000.",
  ]
}

test "a missing column isn't taken as blank" {
  expect problems("name,kind,own_herd,cleared\nA,ranch,,2025-01-01", "")
    == ["Places: The first row needs to name cleared_on."]
}

test "a row with too few cells is refused" {
  expect problems(two_places, "id,date,from,to,head\nS1,2025-02-01,A").size == 1
}

test "a file is known by its heading" {
  expect recognize(two_places) == :places
  expect recognize("ID;Date;From;To;Head\n") == :shipments
  expect recognize("Dear diary") is none and recognize("") is none
}

test "shipments that note a driver's name and a kind of cattle are still shipments" {
  expect recognize("id,date,from,to,head,name,kind\n") == :shipments
}

test "a file that can only be read as one sheet is known as that, whatever else it has" {
  columns = Sheet.all.flat_map(sheet => sheet.header.split(',').list())
  chosen = each(1..512)
  var names = List<Text>()
  for i, name in columns {
    if (chosen >> i) % 2 == 1 { names.push(name) }
  }

  heading = names.join(",")
  is_places = problems(heading, "").is_empty()
  is_shipments = problems("", heading).is_empty()
  if is_places != is_shipments {
    expect recognize(heading) == (if is_places { Sheet.places } else { Sheet.shipments })
  }
}

test "a name with line breaks and other separators in it can be loaded again" {
  name = each("a\t\n\t\n\ta", "Lot 1;\nLot 2;\nLot 3; east")
  records = records_of([ranch(name, none), plant("P")], [(4, name, "P", 12)])
  expect Sheets(records).records() == records
}
