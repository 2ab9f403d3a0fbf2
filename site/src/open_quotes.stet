// A stray quotation mark, such as a ditto mark, opens a cell that swallows the rows below it.
import csv

// These are the ones that csv.guess_separator chooses from.
const separators: List<csv.Separator> = [',', ';', '\t', '|']

// The number of the first row in which a cell is left open. The rows after it can't be counted.
pub fn first_open_row(text: Str) -> Int? {
  // To the reader, a CR alone ends no row, though she sees a new line there.
  text.lines().find_where(line => leaves_a_cell_open(line.cut('\r').0)).map(index => index + 1)
}

// An open cell can mislead the guess at the separator, so each is tried.
fn leaves_a_cell_open(line: Str) -> Bool {
  separators.any(separator => {
    _ = csv.rows(line, separator) catch e { return e.kind == :unclosed_quote }
    false
  })
}
