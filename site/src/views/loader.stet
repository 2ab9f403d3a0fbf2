// The dialog that loads records from CSV. It starts with the open records, which show the format.
import uploads
import widgets/dialog
import widgets/toasts
import ../changes { check_unchanged }
import ../headings { Sheet }
import ../records { Refusal }
import ../sheet_files { TextFile, sort_files }
import ../sheet_rows { Unreadable }
import ../sheets { Sheets }
import ../workspace

const max_problems = 5

pub view Loader(on.close) {
  var opened_with = workspace.records
  var draft = Sheets(@opened_with)
  var files_read = Map<Sheet, Text>()
  var problems = List<Text>()

  action read_files(files: List<File>) {
    queue if running

    var readable = List<TextFile>(), unreadable = List<Text>()
    for file in files {
      name = Files.name(file)
      if await Files.read_text(file) is some(text) {
        readable.push(TextFile { name, text })
      } else {
        unreadable.push("{name} couldn't be read. Save it as CSV in UTF-8.")
      }
    }

    sorted = sort_files(readable)
    @problems = sorted.problems + unreadable
    for sheet, file in sorted.used {
      if sheet == :places { @draft.places = file.text } else { @draft.shipments = file.text }
      @files_read[sheet] = file.name
    }
  }

  fn load() {
    // This comes first, since a row may be refused only because the other box is out of date.
    check_unchanged(workspace.newest_records(), @opened_with)
    records = @draft.records()
    workspace.apply(:replace_all(records, @opened_with))
    toasts.show("Loaded {records.size_text()}.")
    on.close()
  }

  fn submit() {
    load() catch e {
      @problems = match e {
        Refusal(refusal) => [refusal.reason]
        Unreadable(unreadable) => unreadable.problems
      }
    }
  }

  <dialog.AlertDialog class="loader" aria-label="Load your own records" on.close={on.close()}>
    <uploads.DropZone on.files={read_files(value)}>
      <form on.submit={submit()}>
        <h2>"Load your own records"</h2>
        <div class="row drop">
          <uploads.FileButton accept=".csv,.tsv,.txt" on.files={read_files(value)}>
            "Choose CSV files"
          </uploads.FileButton>
          <span class="muted">"or drop them here, or paste from a spreadsheet below."</span>
        </div>
        <div class="columns">
          <SheetField sheet={:places} text={edit @draft.places} file={@files_read.get(:places)}/>
          <SheetField
            sheet={:shipments}
            text={edit @draft.shipments}
            file={@files_read.get(:shipments)}
          />
        </div>
        if not @problems.is_empty() { <Problems problems={@problems}/> }
        <footer>
          <small class="muted apart">
            "These replace the open records. {workspace.undo_promise}"
          </small>
          <button type="button" on.click={on.close()}>"Cancel"</button>
          <button class="primary" disabled={read_files.running}>"Load"</button>
        </footer>
      </form>
    </uploads.DropZone>
  </dialog.AlertDialog>
}

view SheetField(sheet: Sheet, edit text: Text, file: Str?) {
  <label>
    <span>
      {sheet.title} if file is some(name) { <span class="success">" from {name}"</span> }
    </span>
    <textarea aria-label="{sheet.title} sheet" spellcheck="false" value={edit @text}></textarea>
    <small>
      "Columns: {sheet.required.join(", ")}"
      if not sheet.optional.is_empty() { ". Optional: {sheet.optional.join(", ")}" }
    </small>
  </label>
}

view Problems(problems: [Text]) {
  <div class="alert danger problems" role="alert">
    for i, problem in problems[..min(problems.size, max_problems)] key i { <p>{problem}</p> }
    if problems.size > max_problems { <p>"And {problems.size - max_problems} more."</p> }
  </div>
}
