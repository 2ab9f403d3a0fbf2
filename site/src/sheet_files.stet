// Tells which of the chosen files is which sheet.
import ./headings { Sheet, open_sheet }

pub data TextFile { name: Text, text: Text }
pub data SortedFiles { used: Map<Sheet, TextFile> = Map(), problems: List<Text> = [] }

pub fn sort_files(files: [TextFile]) -> SortedFiles {
  // No file is left out without a word.
  claim result.used.size + result.problems.size == files.size

  var sorted = SortedFiles {}
  for file in files {
    sheet = recognize(file.text) else {
      sorted.problems.push("{file.name} doesn't begin with the heading row of either sheet.")
      continue
    }

    if sorted.used.get(sheet) is some(first) {
      reason = "{file.name} was left out, since {first.name} is the same sheet."
      sorted.problems.push("{reason} Put their rows in one file.")
    } else {
      sorted.used[sheet] = file
    }
  }

  sorted
}

// Tells which sheet a file is from its heading row.
fn recognize(text: Str) -> Sheet? {
  names = copy (open_sheet(text) catch _ { return none }).names
  Sheet.all
    .filter(sheet => sheet.required.count(name => names.has(name)) >= 2)
    .min_by(sheet => sheet.missing_from(names).size)
}
