import ./headings { Sheet }
import ./helpers { sheet_problems, two_places }
import ./messages { runs_over }
import ./sheet_files { TextFile, sort_files }
import ./sheets { Sheets }

test "a note of two lines loads nothing, even in a column that's ignored" {
  line_break = each("\n", "\r\n", "\r")
  expect sheet_problems(
    "{Sheet.places.heading()},note\nX,ranch,,,\"Sold{line_break}in May\"\nP,plant,,,",
    "",
  ) == ["Places, row 2: {runs_over}"]
}

test "a quoted name on one line still loads" {
  (end, name) = (each("\n", "\r\n"), `"X, the ""Old"" Farm"`)
  sheets = Sheets {
    places: "{Sheet.places.heading()}{end}{name},ranch,,{end}P,plant,,{end}",
    shipments: "{Sheet.shipments.heading()}{end}S1,2024-03-01,{name},P,10{end}",
  }

  expect sheets.records().shipments.map(row => row.from) == [`X, the "Old" Farm`]
}

table Typed | cell: Str          | spills: Bool {
  ditto     | "\""               | true
  unclosed  | "\"see above"      | true
  two_lines | "\"Sold\nin May\"" | true
  old_mac   | "\"Sold\rin May\"" | true
  inches    | "5\" pipe"         | false
  empty     | "\"\""             | false
  quoted    | "\"a, \"\"b\"\"\"" | false
}

// The column is one of six, of which the last is ignored.
data Slip { column: u8, typed: Typed } where column < 6

test "no row is lost, whatever quotes are typed, and a cell that spills is named by its row" (
  is_places: Bool,
  slips: [Slip?; 5],
  has_gap: Bool,
) {
  sheet = if is_places { Sheet.places } else { Sheet.shipments }
  for separator in [",", ";", "\t"] {
    for end in ["\n", "\r\n"] {
      var text = "", first_spill: Int? = none, row = 0
      for i, slip in slips {
        line = match (i, sheet) {
          (0, :places) => "name,kind,own_herd,cleared_on,longest_stay,note"
          (0, :shipments) => "id,date,from,to,head,note"
          (_, :places) => "R{i},ranch,,,,"
          (_, :shipments) => "S{i},2024-03-01,A,P,10,"
        }

        var cells = line.split(',').list().map(it => "{it}")
        row += 1
        if slip is some(it) {
          cells[it.column] = it.typed.cell
          if it.typed.spills and first_spill is none { first_spill = row }
        }

        text.add(cells.join(separator) + end)
        if has_gap {
          text.add(end)
          row += 1
        }
      }

      sheets = if is_places {
        Sheets { places: text, shipments: "" }
      } else {
        Sheets { places: two_places, shipments: text }
      }

      if first_spill is some(number) {
        // As a file, it has to get as far as that complaint.
        if slips[0] is none {
          expect sort_files([TextFile { name: "", text }]).used.has(sheet)
        }

        expect sheet_problems(sheets.places, sheets.shipments)
          == ["{sheet.title}, row {number}: {runs_over}"]
      }

      records = sheets.records() catch _ { continue }
      expect (if is_places { records.places.size } else { records.shipments.size }) == 4
    }
  }
}
