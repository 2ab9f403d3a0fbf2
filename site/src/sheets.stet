// The records as two CSV sheets, one of places and one of shipments.
import csv
import unicode
import ./entries { read_clearing, read_date, read_head, read_herd, read_kind, read_stay }
import ./records { Checker, Place, Records, Shipment, has_no_twins, is_well_formed }

pub table Sheet | title: Str  | header: Str                     | optional: Str {
  places        | "Places"    | "name,kind,own_herd,cleared_on" | "shortest_stay longest_stay"
  shipments     | "Shipments" | "id,date,from,to,head"          | ""
}

// These are the ones that csv.guess_separator chooses from.
const separators: List<csv.Separator> = [',', ';', '\t', '|']

pub data Sheets { places: Text, shipments: Text }
pub data Unreadable { problems: List<Text> }

pub fn Sheets.new(records: Records) -> Sheets {
  var places = writer(:places), shipments = writer(:shipments)
  for place in records.places {
    own_herd = place.own_herd.map(herd => "{herd}") else ""
    cleared_on = place.cleared_on.map(date => "{date}") else ""
    shortest = place.shortest_stay.map(days => "{days}") else ""
    longest = place.longest_stay.map(days => "{days}") else ""
    name = on_one_line(place.name)
    places.write_row([name, place.kind.name, own_herd, cleared_on, shortest, longest])
  }

  for row in records.shipments {
    (id, from, to) = (on_one_line(row.id), on_one_line(row.from), on_one_line(row.to))
    shipments.write_row([id, "{row.date}", from, to, "{row.head}"])
  }

  Sheets { places: places.take_text(), shipments: shipments.take_text() }
}

// Saved records may have a line break in a name or an ID, but a sheet can't. With a space in its
// place, it's still the same name.
fn on_one_line(name: Str) -> Text {
  name.replace("\r\n", " ").replace("\r", " ").replace("\n", " ")
}

fn writer(sheet: Sheet) -> csv.Writer {
  var out = csv.Writer.for_people(',', line_ending: :lf)
  for name in sheet.header.split(',') { out.write_cell(name) }
  for name in sheet.optional.words() { out.write_cell(name) }
  out
}

// One bad row refuses them all, since a shipment that's left out could change any bound.
pub fn Sheets.records(self) -> Records {
  claim if succeeds { is_well_formed(result) and has_no_twins(result.places) }

  var checker = Checker()
  read_rows(:places, @places, edit checker)
  read_rows(:shipments, @shipments, edit checker)
  checker.records
}

pub data TextFile { name: Text, text: Text }
pub data SortedFiles { used: Map<Sheet, TextFile> = Map(), problems: List<Text> = [] }

pub fn sort_files(files: [TextFile]) -> SortedFiles {
  // No file is left out without a word.
  claim result.used.size + result.problems.size == files.size

  var sorted = SortedFiles {}
  for file in files {
    sheet = recognize(file.text) else {
      sorted.problems.push("{file.name} doesn't begin with the heading row of either sheet.")
      continue
    }

    if sorted.used.get(sheet) is some(first) {
      reason = "{file.name} was left out, since {first.name} is the same sheet."
      sorted.problems.push("{reason} Put their rows in one file.")
    } else {
      sorted.used[sheet] = file
    }
  }

  sorted
}

// Tells which sheet a file is from its heading row.
fn recognize(text: Str) -> Sheet? {
  names = copy (open(text) catch _ { return none }).names
  Sheet.all
    .filter(sheet => sheet.header.split(',').list().count(name => names.has(name)) >= 2)
    .min_by(sheet => missing_columns(sheet, names).size)
}

fn missing_columns(sheet: Sheet, names: [Text]) -> List<Text> {
  sheet.header.split(',').list().filter(name => not names.has(name)).map(name => "{name}")
}

fn open(text: Str) -> csv.Reader {
  // Odd names can mislead the guess, and the page's own headings need none.
  is_ours = Sheet.all.any(sheet => text.cut('\n').0.contains(sheet.header))
  var reader = csv.named_reader(text, if is_ours { ',' } else { csv.guess_separator(text) })
  reader.rename_columns(name => name.trim().lower_ascii().replace(" ", "_"))
  reader
}

fn read_rows(sheet: Sheet, text: Str, edit checker: Checker) {
  if text.is_blank() { return }
  check_one_row_per_line(sheet, text)
  var problems = List<Text>()
  {
    var reader = open(text)
    check_heading(sheet, reader.names)
    while reader.next() {
      add_row(sheet, reader, edit checker) catch e {
        problems.push("{sheet.title}, row {reader.row_number}: {e.reason}")
      }
    }
  } catch csv.ParseError(e) {
    problems.push("{sheet.title}, {e}")
  }

  if not problems.is_empty() { fail Unreadable { problems } }
}

// A stray quotation mark, such as a ditto mark, opens a cell that swallows the rows below it. Only
// the first is named, since the rows after it can't be counted.
fn check_one_row_per_line(sheet: Sheet, text: Str) {
  // To the reader, a CR alone ends no row, though she sees a new line there.
  index = text.lines().find_where(line => leaves_a_cell_open(line.cut('\r').0)) else return
  reason = "A cell runs over more than one line. Look for a line break or a stray quotation mark."
  fail Unreadable { problems: ["{sheet.title}, row {index + 1}: {reason}"] }
}

// An open cell can mislead the guess at the separator, so each is tried.
fn leaves_a_cell_open(line: Str) -> Bool {
  separators.any(separator => {
    _ = csv.rows(line, separator) catch e { return e.kind == :unclosed_quote }
    false
  })
}

// Only the stays may be left out. If a misspelled cleared_on were taken as blank, it would hide
// every link.
fn check_heading(sheet: Sheet, names: [Text]) {
  missing = missing_columns(sheet, names)
  if missing.is_empty() { return }
  fail Unreadable { problems: ["{sheet.title}: The first row needs to name {missing.join(", ")}."] }
}

fn add_row(sheet: Sheet, row: csv.Reader, edit checker: Checker) {
  if row.row.all(text => text.is_blank()) { return }
  match sheet {
    :places => checker.add_place(read_place(row))
    :shipments => checker.add_shipment(read_shipment(row))
  }
}

fn read_place(row: csv.Reader) -> Place {
  Place {
    name: cell(row, "name"),
    kind: read_kind(cell(row, "kind")),
    own_herd: read_herd(cell(row, "own_herd")),
    cleared_on: read_clearing(unicode.trim(cell(row, "cleared_on"))),
    shortest_stay: read_stay("shortest", optional_cell(row, "shortest_stay")),
    longest_stay: read_stay("longest", optional_cell(row, "longest_stay")),
  }
}

fn read_shipment(row: csv.Reader) -> Shipment {
  Shipment {
    id: cell(row, "id"),
    date: read_date(cell(row, "date")),
    from: cell(row, "from"),
    to: cell(row, "to"),
    head: read_head(cell(row, "head")),
  }
}

fn cell(row: csv.Reader, column: Str) -> Text {
  csv.unescape_formula(unicode.trim(row.get(column) else panic("the heading was checked")))
}

fn optional_cell(row: csv.Reader, column: Str) -> Text { unicode.trim(row.get(column) else "") }
