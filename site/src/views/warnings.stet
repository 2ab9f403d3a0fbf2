import ../calendar { day_text }
import ../ledger { Ledger, Shortfall }
import ../stays { Stay, stay_at }
import ../twins { Renaming }
import ../workspace { name_of }
import ./editor { edit_place }

pub view Warnings() {
  if workspace.is_save_unreadable {
    <p class="alert warning">
      "The records saved in this browser couldn't be read, so this is the sample."
    </p>
  }

  <Renamings
    places={workspace.opened.renamed_places}
    shipments={workspace.opened.renamed_shipments}
  />
  <Miscounts ledger={workspace.ledger}/>
}

view Renamings(places: [Renaming], shipments: [Renaming]) {
  if places.is_empty() and shipments.is_empty() { return }

  <div class="alert warning">
    <strong>
      "Some names in your saved records couldn't be told apart, so they've been numbered."
    </strong>
    <p>
      "Each place has kept its shipments, and no bound has changed. "
      "If two of them are really one ranch, a link may be missing."
    </p>
    <ul class="renamings">
      for it in places key it.after { <li>"A place called “{it.before}” is now “{it.after}”."</li> }
      for it in shipments key it.after {
        <li>"A shipment called “{it.before}” is now “{it.after}”."</li>
      }
    </ul>
  </div>
}

view Miscounts(ledger: Ledger) {
  ranches = ledger.reported_sites().size

  if ranches == 0 { return }

  <div class="alert warning">
    <strong>"The head counts don't add up at {ranches.with_noun("ranch", "ranches")}."</strong>
    <p>
      "Such a herd is treated as being of unknown size. "
      if has_stays(ledger.reported_sites().keys()) { "Its ranch's stays aren't used either. " }
      "If a shipment is missing from the records, a link may be missing too."
    </p>
    <ul class="shortfalls">
      for shortfall in ledger.shortfalls key shortfall.site {
        <li>
          <RanchButton name={name_of(shortfall.site)}/>
          " {shortfall_text(shortfall)}"
        </li>
      }
      for i, gridlock in ledger.gridlocks key i {
        <li>
          for at, site in gridlock.sites key site {
            if at == gridlock.sites.size - 1 { " and " } else if at > 0 { ", " }
            <RanchButton name={name_of(site)}/>
          }
          " sent cattle round in a circle on {day_text(gridlock.day)}, "
          "and no order of the trucks was found that their herds could have filled"
          if has_stays(gridlock.sites) { " within their stays." } else { "." }
        </li>
      }
    </ul>
  </div>
}

fn shortfall_text(shortfall: Shortfall) -> Text {
  (head, day) = (shortfall.head.with_commas(), day_text(shortfall.day))
  match recorded_stay(shortfall.site).span() {
    some(span) => "was {head} head short by {day}, given its stays of {span}."
    none => "had shipped {head} head more than it had by {day}."
  }
}

// The ledger has dropped a reported ranch's stays, so they're read from its record.
fn recorded_stay(site: Size) -> Stay { stay_at(workspace.records.places[site]) }
fn has_stays(sites: [Size]) -> Bool { sites.any(site => recorded_stay(site).is_given()) }

view RanchButton(name: Str) {
  <button class="link" on.click={edit_place(name)}>{name}</button>
}
