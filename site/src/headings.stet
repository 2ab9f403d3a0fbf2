// The two sheets' columns, and how a heading row is read.
import csv

const stay_columns: [Str] = ["shortest_stay", "longest_stay"]

pub table Sheet | title: Str  | required: [Str]                            | optional: [Str] {
  places        | "Places"    | ["name", "kind", "own_herd", "cleared_on"] | stay_columns
  shipments     | "Shipments" | ["id", "date", "from", "to", "head"]       | []
}

// The required columns, as the page writes them.
pub fn Sheet.heading(self) -> Text { @required.join(",") }

pub fn Sheet.missing_from(self, names: [Text]) -> List<Str> {
  @required.filter(name => not names.has(name))
}

pub fn open_sheet(text: Str) -> csv.Reader {
  // Odd names can mislead the guess, and the page's own headings need none.
  is_ours = Sheet.all.any(sheet => text.cut('\n').0.contains(sheet.heading()))
  var reader = csv.named_reader(text, if is_ours { ',' } else { csv.guess_separator(text) })
  reader.rename_columns(name => name.trim().lower_ascii().replace(" ", "_"))
  reader
}
