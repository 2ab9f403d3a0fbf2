// The records that are open, and what follows from them.
import json
import storage
import extra/undo
import ./bounds { Bounds }
import ./buyers { rank_buyers }
import ./changes { Change, changed }
import ./ledger { Ledger }
import ./records { Records }
import ./report { FileRow, ReportRow, file_row, report_row }
import ./sample { sample_records }
import ./tracer { Tracer }
import ./twins { tell_twins_apart }

const rows_between_pauses = 40
const max_undo_steps = 100

pub const undo_promise = "You can undo that. Undo goes back {max_undo_steps} changes at most, and ends when you leave the page or another tab changes the records."

var history = undo.History<Records>.new(max_steps: max_undo_steps)

// Undo would erase what another tab has saved, so the history ends there.
live saved = storage.slot(
  "ranch-records",
  sample_records(),
  from_text: read_saved,
  on.outside_change: @history.clear(),
)

pub live can_undo = @history.can_undo()
pub live can_redo = @history.can_redo()
pub live is_save_unreadable = @saved.is_unreadable

// Twins stay in the saved records until the next change, so until then the page says what it
// renamed.
pub live opened = tell_twins_apart(@saved.value) catch _ { panic("these records were checked") }
pub live records = @opened.records
pub live ledger = Ledger(@records)
pub live tracer = Tracer(@ledger)
pub live buyers = rank_buyers(@tracer)

pub fn name_of(site: Size) -> Text { @ledger.sites[site].name }

// Each load takes a search of its own, so a view only asks about those that it shows.
pub fn bounds_of(position: Size) -> Bounds { @tracer.find(:load(position)).bounds }

pub fn full_report() -> List<ReportRow> { await for_each_load(report_row) }
pub fn file_rows() -> List<FileRow> { await for_each_load(file_row) }

// This can take seconds, so it pauses now and then to let the page answer. It starts again if the
// records change meanwhile, so the rows are those of the records as they are when it returns.
fn for_each_load<Row: Owned>(make_row: fn(Tracer, Size) -> Row) -> List<Row> {
  var source = newest_records(), rows = List<Row>()
  while rows.size < @ledger.loads.size {
    rows.push(make_row(@tracer, rows.size))
    if rows.size % rows_between_pauses != 0 { continue }
    await sleep(1ms)
    if newest_records() != source {
      source = @records
      rows.clear()
    }
  }

  rows
}

// Word of another tab's save may still be on its way, so every change and every download starts
// from this, which reads the save again.
pub fn newest_records() -> Records {
  @saved.read_again()
  @records
}

pub fn apply(change: Change) {
  before = newest_records()
  after = changed(before, change)
  if after != before { @history.record(before) }
  @saved.set(after)
}

pub type HistoryStep = undo | redo

pub fn step_history(step: HistoryStep) {
  var current = newest_records()
  has_moved = match step {
    :undo => @history.undo(edit current)
    :redo => @history.redo(edit current)
  }

  if has_moved { @saved.set(current) }
}

fn read_saved(text: Str) -> Records? {
  found = try json.try_decode<Records>(text)
  _ = tell_twins_apart(found) catch _ { return none }
  found
}
