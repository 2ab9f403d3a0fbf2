// The records as two CSV sheets, one of places and one of shipments.
import csv
import ./headings { Sheet }
import ./records { Checker, Records, has_no_twins, is_well_formed }
import ./sheet_rows { read_rows }

pub data Sheets { places: Text, shipments: Text }

pub fn Sheets.new(records: Records) -> Sheets {
  var places = writer(:places), shipments = writer(:shipments)
  for place in records.places {
    own_herd = place.own_herd.map(herd => "{herd}") else ""
    cleared_on = place.cleared_on.map(date => "{date}") else ""
    shortest = place.shortest_stay.map(days => "{days}") else ""
    longest = place.longest_stay.map(days => "{days}") else ""
    name = on_one_line(place.name)
    places.write_row([name, place.kind.name, own_herd, cleared_on, shortest, longest])
  }

  for row in records.shipments {
    (id, from, to) = (on_one_line(row.id), on_one_line(row.from), on_one_line(row.to))
    shipments.write_row([id, "{row.date}", from, to, "{row.head}"])
  }

  Sheets { places: places.take_text(), shipments: shipments.take_text() }
}

// Saved records may have a line break in a name or an ID, but a sheet can't. With a space in its
// place, it's still the same name.
fn on_one_line(name: Str) -> Text {
  name.replace("\r\n", " ").replace("\r", " ").replace("\n", " ")
}

fn writer(sheet: Sheet) -> csv.Writer {
  var out = csv.Writer.for_people(',', line_ending: :lf)
  for name in sheet.required + sheet.optional { out.write_cell(name) }
  out
}

// One bad row refuses them all, since a shipment that's left out could change any bound.
pub fn Sheets.records(self) -> Records {
  claim if succeeds { is_well_formed(result) and has_no_twins(result.places) }

  var checker = Checker()
  read_rows(:places, @places, edit checker)
  read_rows(:shipments, @shipments, edit checker)
  checker.records
}
