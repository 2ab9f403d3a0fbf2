import browser
import icons { Icon }
import widgets/dialog
import widgets/menus { Menu, MenuItem }
import widgets/toasts
import ../records { Records }
import ../report { report_csv }
import ../sample { sample_records }
import ../sheets { Sheets }
import ../workspace
import ./loader { Loader }

pub view Toolbar() {
  var is_loading = false

  <div class="row dark">
    if download_findings.running { <span role="status">"Working out the findings…"</span> }
    <button
      class="ghost icon"
      aria-label="Undo"
      data-tip="Undo"
      disabled={not workspace.can_undo}
      on.click={workspace.undo_change()}
    >
      <Icon name={icons.undo_2}/>
    </button>
    <button
      class="ghost icon"
      aria-label="Redo"
      data-tip="Redo"
      disabled={not workspace.can_redo}
      on.click={workspace.redo_change()}
    >
      <Icon name={icons.redo_2}/>
    </button>
    <button class="primary" on.click={@is_loading = true}>
      <Icon name={icons.upload}/>"Load records"
    </button>
    <MoreMenu/>
  </div>
  if @is_loading { <Loader on.close={@is_loading = false}/> }
}

view MoreMenu() {
  <Menu class="ghost">
    view label() { "More" <Icon name={icons.chevron_down}/> }
    <MenuItem on.click={download_findings()}>"Download findings"</MenuItem>
    <MenuItem on.click={download("places.csv", Sheets(workspace.newest_records()).places)}>
      "Download places"
    </MenuItem>
    <MenuItem on.click={download("shipments.csv", Sheets(workspace.newest_records()).shipments)}>
      "Download shipments"
    </MenuItem>
    <hr/>
    <MenuItem on.click={start_over(sample_records())}>"Go back to the sample"</MenuItem>
    <MenuItem on.click={start_over(Records {})}>"Start with no records"</MenuItem>
  </Menu>
}

// The file follows any change that's made meanwhile, so it answers a second request too.
action download_findings() {
  skip if running

  download("findings.csv", report_csv(await workspace.file_rows()))
}

// Excel needs the byte-order mark, or it garbles the accents.
fn download(name: Str, text: Str) { Files.download(File(["\u{feff}{text}"], name)) }

action start_over(records: Records) {
  skip if running

  // She's asked again if another tab changes the records while she's making up her mind.
  loop {
    at_stake = workspace.newest_records()
    if at_stake == Records {} or at_stake == sample_records() { break }
    if not await agrees_to_lose(at_stake) { return }
    if workspace.newest_records() == at_stake { break }
  }

  workspace.replace_all(records, workspace.records)
  toasts.show("The records were replaced. You can undo that until you leave the page.")
}

fn agrees_to_lose(records: Records) -> Bool {
  await dialog.confirm(
    "Remove {records.size_text()}?",
    detail: "You can undo that until you leave the page. To keep them, download both sheets first.",
    accept: "Remove",
    is_destructive: true,
  )
}
