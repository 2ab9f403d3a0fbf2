// Reads one sheet's rows, and names each that's bad.
import csv
import unicode
import ./entries { read_clearing, read_date, read_head, read_herd, read_kind, read_stay }
import ./headings { Sheet, open_sheet }
import ./open_quotes { first_open_row }
import ./records { Checker, Place, Shipment }

pub data Unreadable { problems: List<Text> }

pub fn read_rows(sheet: Sheet, text: Str, edit checker: Checker) {
  if text.is_blank() { return }
  check_one_row_per_line(sheet, text)
  var problems = List<Text>()
  {
    var reader = open_sheet(text)
    check_heading(sheet, reader.names)
    while reader.next() {
      add_row(sheet, reader, edit checker) catch e {
        problems.push("{sheet.title}, row {reader.row_number}: {e.reason}")
      }
    }
  } catch csv.ParseError(e) {
    problems.push("{sheet.title}, {e}")
  }

  if not problems.is_empty() { fail Unreadable { problems } }
}

fn check_one_row_per_line(sheet: Sheet, text: Str) {
  number = first_open_row(text) else return
  reason = "A cell runs over more than one line. Look for a line break or a stray quotation mark."
  fail Unreadable { problems: ["{sheet.title}, row {number}: {reason}"] }
}

// Only the stays may be left out. If a misspelled cleared_on were taken as blank, it would hide
// every link.
fn check_heading(sheet: Sheet, names: [Text]) {
  missing = sheet.missing_from(names)
  if missing.is_empty() { return }
  fail Unreadable { problems: ["{sheet.title}: The first row needs to name {missing.join(", ")}."] }
}

fn add_row(sheet: Sheet, row: csv.Reader, edit checker: Checker) {
  if row.row.all(text => text.is_blank()) { return }
  match sheet {
    :places => checker.add_place(read_place(row))
    :shipments => checker.add_shipment(read_shipment(row))
  }
}

fn read_place(row: csv.Reader) -> Place {
  Place {
    name: cell(row, "name"),
    kind: read_kind(cell(row, "kind")),
    own_herd: read_herd(cell(row, "own_herd")),
    // An escape may have had spaces behind it.
    cleared_on: read_clearing(unicode.trim(cell(row, "cleared_on"))),
    shortest_stay: read_stay("shortest", optional_cell(row, "shortest_stay")),
    longest_stay: read_stay("longest", optional_cell(row, "longest_stay")),
  }
}

fn read_shipment(row: csv.Reader) -> Shipment {
  Shipment {
    id: cell(row, "id"),
    date: read_date(cell(row, "date")),
    from: cell(row, "from"),
    to: cell(row, "to"),
    head: read_head(cell(row, "head")),
  }
}

// Undoes the escape that keeps a spreadsheet from taking a cell for a formula.
fn cell(row: csv.Reader, column: Str) -> Text {
  csv.unescape_formula(unicode.trim(row.get(column) else panic("the heading was checked")))
}

// A column that's left out is blank. These cells are read with no escape undone.
fn optional_cell(row: csv.Reader, column: Str) -> Text { unicode.trim(row.get(column) else "") }
