import browser
import icons { Icon }
import widgets/dialog
import widgets/menus { Menu, MenuItem }
import widgets/toasts
import ../records { Records }
import ../report { report_csv }
import ../sample { sample_records }
import ../sheets { Sheets }
import ../workspace
import ./loader { Loader }

pub view Toolbar() {
  var is_loading = false

  <div class="row dark">
    if download_findings.running { <span role="status">"Working out the findings…"</span> }
    <button
      class="ghost icon"
      aria-label="Undo"
      data-tip="Undo"
      disabled={not workspace.can_undo}
      on.click={workspace.step_history(:undo)}
    >
      <Icon name={icons.undo_2}/>
    </button>
    <button
      class="ghost icon"
      aria-label="Redo"
      data-tip="Redo"
      disabled={not workspace.can_redo}
      on.click={workspace.step_history(:redo)}
    >
      <Icon name={icons.redo_2}/>
    </button>
    <button class="primary" on.click={@is_loading = true}>
      <Icon name={icons.upload}/>"Load records"
    </button>
    <MoreMenu/>
  </div>
  if @is_loading { <Loader on.close={@is_loading = false}/> }
}

view MoreMenu() {
  <Menu class="ghost">
    view label() { "More" <Icon name={icons.chevron_down}/> }
    <MenuItem on.click={download_findings()}>"Download findings"</MenuItem>
    <MenuItem on.click={download("places.csv", Sheets(workspace.newest_records()).places)}>
      "Download places"
    </MenuItem>
    <MenuItem on.click={download("shipments.csv", Sheets(workspace.newest_records()).shipments)}>
      "Download shipments"
    </MenuItem>
    <hr/>
    <MenuItem on.click={start_over(sample_records())}>"Go back to the sample"</MenuItem>
    <MenuItem on.click={start_over(Records {})}>"Start with no records"</MenuItem>
  </Menu>
}

// The file follows any change that's made meanwhile, so it answers a second request too.
action download_findings() {
  skip if running

  download("findings.csv", report_csv(await workspace.file_rows()))
}

// Excel needs the byte-order mark, or it garbles the accents.
fn download(name: Str, text: Str) { Files.download(File(["\u{feff}{text}"], name)) }

action start_over(replacement: Records) {
  skip if running

  given_up = await ask_before_replacing(replacement) else return
  workspace.apply(:replace_all(replacement, given_up)) catch _ {
    panic("the records were just read")
  }

  toasts.show("The records were replaced. {workspace.undo_promise}")
}

// Gives the newest records once they may be replaced, or none if she says no.
fn ask_before_replacing(replacement: Records) -> Records? {
  var at_stake = workspace.newest_records()

  // These hold none of her work, so she isn't asked.
  if at_stake == Records {} or at_stake == sample_records() { return at_stake }

  while await agrees_to_lose(at_stake) {
    newest = workspace.newest_records()
    if newest == at_stake { return newest }

    // Another tab has saved while she was making up her mind. She's asked again, even about the
    // sample, unless there's nothing left to lose.
    if newest == Records {} or newest == replacement { return newest }
    at_stake = newest
  }

  none
}

fn agrees_to_lose(records: Records) -> Bool {
  await dialog.confirm(
    "Remove {records.size_text()}?",
    detail: "{workspace.undo_promise} To keep them, download both sheets first.",
    accept: "Remove",
    is_destructive: true,
  )
}
