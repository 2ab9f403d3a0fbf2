import browser
import icons { Icon }
import widgets/dialog
import widgets/menus { Menu, MenuItem }
import widgets/toasts
import ../records { Records }
import ../report { report_csv }
import ../sample { sample_records }
import ../sheets { Sheets }
import ../workspace
import ./loader { Loader }

pub view Toolbar() {
  var is_loading = false

  <div class="row dark">
    if download_findings.running { <span role="status">"Working out the findings…"</span> }
    <button
      class="ghost icon"
      aria-label="Undo"
      data-tip="Undo"
      disabled={not workspace.can_undo}
      on.click={workspace.undo_change()}
    >
      <Icon name={icons.undo_2}/>
    </button>
    <button
      class="ghost icon"
      aria-label="Redo"
      data-tip="Redo"
      disabled={not workspace.can_redo}
      on.click={workspace.redo_change()}
    >
      <Icon name={icons.redo_2}/>
    </button>
    <button class="primary" on.click={@is_loading = true}>
      <Icon name={icons.upload}/>"Load records"
    </button>
    <MoreMenu/>
  </div>
  if @is_loading { <Loader on.close={@is_loading = false}/> }
}

view MoreMenu() {
  <Menu class="ghost">
    view label() { "More" <Icon name={icons.chevron_down}/> }
    <MenuItem on.click={download_findings()}>"Download findings"</MenuItem>
    <MenuItem on.click={download("places.csv", Sheets(workspace.newest_records()).places)}>
      "Download places"
    </MenuItem>
    <MenuItem on.click={download("shipments.csv", Sheets(workspace.newest_records()).shipments)}>
      "Download shipments"
    </MenuItem>
    <hr/>
    <MenuItem on.click={start_over(sample_records())}>"Go back to the sample"</MenuItem>
    <MenuItem on.click={start_over(Records {})}>"Start with no records"</MenuItem>
  </Menu>
}

// The file follows any change that's made meanwhile, so it answers a second request too.
action download_findings() {
  skip if running

  download("findings.csv", report_csv(await workspace.file_rows()))
}

// Excel needs the byte-order mark, or it garbles the accents.
fn download(name: Str, text: Str) { Files.download(File(["\u{feff}{text}"], name)) }

action start_over(records: Records) {
  skip if running

  var at_stake = workspace.newest_records()
  var must_ask = at_stake != sample_records()
  while must_ask and at_stake != Records {} {
    if not await agrees_to_lose(at_stake) { return }

    // She's asked again if another tab has saved something else while she was making up her mind.
    newest = workspace.newest_records()
    must_ask = newest != at_stake and newest != records
    at_stake = newest
  }

  workspace.apply(:replace_all(records, at_stake)) catch _ { panic("the records were just read") }
  toasts.show("The records were replaced. {workspace.undo_promise}")
}

fn agrees_to_lose(records: Records) -> Bool {
  await dialog.confirm(
    "Remove {records.size_text()}?",
    detail: "{workspace.undo_promise} To keep them, download both sheets first.",
    accept: "Remove",
    is_destructive: true,
  )
}
