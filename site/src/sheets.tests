import unicode
import ./helpers {
  cleared, cleared_in, plant, ranch, records_of, sheet_problems, staying, two_places,
}
import ./records { Place, Shipment, key_of }
import ./sample { sample_records }
import ./sheet_rows { Unreadable }

test "the sample can be read" {
  expect sample_records().places.size == 18 and sample_records().shipments.size == 30
}

test "what's written reads back the same" {
  name = each("Água, \"Fria\"", "=SUM(A1)", "'quoted", "a;b;c;d;e;f")
  records = records_of([ranch(name, 0), cleared("X", 3), plant("P")], [(4, name, "P", 12)])
  expect Sheets(records).records() == records
}

fn one_delivery(place: Place, name: Str, shipment: Shipment, id: Str) -> Records {
  Records {
    places: [Place { ..place, name, kind: :ranch }, plant("The plant")],
    shipments: [Shipment { ..shipment, id, from: name, to: "The plant" }],
  }
}

fn with_spaces_for_breaks(text: Str) -> Text {
  text.replace("\r\n", "\n")
    .char_list()
    .map(c => if c is '\r' | '\n' { " " } else { "{c}" })
    .join("")
}

test "any rows that are accepted can be downloaded, and load again unchanged but for line breaks" (
  typed: Place,
  shipment: Shipment,
) {
  (name, id) = (unicode.trim(typed.name), unicode.trim(shipment.id))
  records = one_delivery(typed, name, shipment, id)
  _ = records.checked() catch _ {
    expect Sheets(records).records() fails Unreadable { .. }
    return
  }

  expect Sheets(records).records()
    == one_delivery(typed, with_spaces_for_breaks(name), shipment, with_spaces_for_breaks(id))
}

test "a spreadsheet's own habits are accepted" {
  places = "\u{feff}Kind;Name;Cleared on;Own herd;Notes\r\nRanch; X ;2025-01-03;;hi\r\n;;;;\r\n"
  expect Sheets { places, shipments: "" }.records().places == [cleared("X", 3)]
}

test "every bad row is reported by its number" {
  rows = "S1,2025-02-30,A,P,5\nS2,2025-02-01,A,P,5\nS3,2025-02-01,A,P,2.5\nS4,2025-02-01,B,P,5\nS5,2025-02-01,A,P,0"
  expect sheet_problems(two_places, "id,date,from,to,head\n{rows}") == [
    "Shipments, row 2: “2025-02-30” isn't a date such as 2025-03-31.",
    "Shipments, row 4: The head count must be a whole number from 1 to 1000000.",
    "Shipments, row 5: There's no place called B.",
    "Shipments, row 6: The head count must be a whole number from 1 to 1000000.",
  ]
}

test "a missing column isn't taken as blank" {
  expect sheet_problems("name,kind,own_herd,cleared\nA,ranch,,2025-01-01", "")
    == ["Places: The first row needs to name cleared_on."]
}

test "a row with too few cells is refused" {
  expect sheet_problems(two_places, "id,date,from,to,head\nS1,2025-02-01,A").size == 1
}

test "a sheet with CR line endings alone, or a repeated column, is refused" {
  expect sheet_problems(two_places.replace("\n", "\r"), "").size == 1
  expect sheet_problems("{Sheet.places.heading()},note,note\nA,ranch,,,,", "").size == 1
}

test "any four-digit year is taken as written" {
  year = each("0000", "2204")
  records = Sheets {
    places: "{two_places}X,ranch,,{year}",
    shipments: "{Sheet.shipments.heading()}\nS1,{year}-03-01,X,P,5",
  }.records()

  expect records.places[2] == cleared_in("X", year)
  expect "{records.shipments[0].date}" == "{year}-03-01"
}

fn through(name: Str) -> Records {
  records_of(
    [ranch("A", none), ranch(name, none), plant("P")],
    [(3, "A", name, 12), (4, name, "P", 12)],
  )
}

test "a name with line breaks and other separators in it can be loaded again" {
  (name, loaded) = each(
    ("a\t\n\t\n\ta", "a\t \t \ta"),
    ("Lot 1;\nLot 2;\nLot 3; east", "Lot 1; Lot 2; Lot 3; east"),
    ("X\r\nY\rZ\n=1", "X Y Z =1"),
  )

  expect Sheets(through(name)).records() == through(loaded) and key_of(loaded) == key_of(name)
}

const with_stays = "name,kind,own_herd,cleared_on,shortest_stay,longest_stay"

fn only_place(places: Str) -> Place { Sheets { places, shipments: "" }.records().places[0] }

test "a clearing date is loaded and downloaded in the form that it was given" {
  date = each("2024-02-01", "2024-02", "2024")
  place = only_place("{Sheet.places.heading()}\nX,ranch,, {date} ")
  expect place == cleared_in("X", date)
  expect Sheets(Records { places: [place] }).places.lines()[1] == "X,ranch,,{date},,"
}

test "a bad clearing date loads nothing, and its row is named" {
  date = each("2024-13", "2024-00", "2024-2", "24", "02/2024", "2023/2024")
  expect sheet_problems("{two_places}X,ranch,,{date}", "")
    == ["Places, row 4: “{date}” isn't a clearing date such as 2025-03-31, 2025-03 or 2025."]
}

test "a plant can't have a clearing year, and a shipment needs a full date" {
  expect sheet_problems("{Sheet.places.heading()}\nP,plant,,2024", "")
    == ["Places, row 2: P is a plant, so it can't have a herd or a clearing date."]
  date = each("2024-03", "2024")
  expect sheet_problems(two_places, "id,date,from,to,head\nS1,{date},A,P,5")
    == ["Shipments, row 2: “{date}” isn't a date such as 2025-03-31."]
}

test "a misspelled stay column is ignored" {
  expect only_place("{Sheet.places.heading()},longst_stay\nF,ranch,,,90") == ranch("F", none)
}

test "a sheet may have both stays, either or neither" {
  (older, f) = (Sheet.places.heading(), ranch("F", none))
  expect only_place("{with_stays}\nF,ranch,,,0,0") == staying(f, 0, 0)
  expect only_place("{with_stays}\nF,ranch,,,3650, 3650 ") == staying(f, 3650, 3650)
  expect only_place("{with_stays}\nF,ranch,,, ,") == f
  expect only_place("{older},shortest_stay\nF,ranch,,,30") == staying(f, 30, none)
  expect only_place("{older},Longest stay\nF,ranch,,,90") == staying(f, none, 90)
  expect only_place("{older}\nF,ranch,,") == f
}

test "the stays are the last columns of the download" {
  records = Records { places: [staying(ranch("F", 5), 60, 120), plant("P")] }
  expect Sheets(records).places.lines() == [with_stays, "F,ranch,5,,60,120", "P,plant,,,,"]
}

test "a bad stay loads nothing, and its row is named" {
  no_number = "stay must be blank, or a whole number of days from 0 to 3650."
  for (row, reason) in [
    ("F,ranch,,,-1,", "The shortest {no_number}"),
    ("F,ranch,,,1.5,", "The shortest {no_number}"),
    ("F,ranch,,,,3651", "The longest {no_number}"),
    ("F,ranch,,,91,90", "The shortest stay can't be above the longest."),
    ("P,plant,,,0,", "P is a plant, so it can't have a stay."),
    ("P,plant,,,,5", "P is a plant, so it can't have a stay."),
  ] {
    expect sheet_problems("{with_stays}\nA,ranch,,,,\n{row}", "") == ["Places, row 3: {reason}"]
  }
}

// What becomes of a cell as an own herd, a clearing date, a shortest stay and a longest stay.
fn as_each_field(cell: Str) -> Text {
  ["{cell},,,", ",{cell},,", ",,{cell},", ",,,{cell}"]
    .map(cells => {
      place = only_place("{with_stays}\nF,ranch,{cells}") catch _ { return "refused" }
      if place == ranch("F", none) { "blank" } else { "read" }
    })
    .join(" ")
}

test "each of a ranch's cells has its own way with spaces, and with a formula's escape" {
  expect as_each_field("\u{a0}2024 ") == "read read read read"
  expect as_each_field("\u{a0}") == "blank blank blank blank"
  expect as_each_field("\u{200b}") == "refused refused refused refused"
  expect as_each_field("'+2024") == "read refused refused refused"
  expect as_each_field("'\t2024") == "refused read refused refused"
}
