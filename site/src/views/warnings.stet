import ../calendar { day_text }
import ../ledger { Shortfall }
import ../workspace { name_of }
import ./editor { edit_place }

pub view Warnings() {
  if workspace.is_save_unreadable {
    <p class="alert warning">
      "The records saved in this browser couldn't be read, so this is the sample."
    </p>
  }

  if not workspace.ledger.shortfalls.is_empty() {
    <Shortfalls shortfalls={workspace.ledger.shortfalls}/>
  }
}

view Shortfalls(shortfalls: [Shortfall]) {
  <div class="alert warning">
    <strong>
      "The head counts don't add up at {shortfalls.size.with_noun("ranch", "ranches")}."
    </strong>
    <p>
      "Such a herd is treated as being of unknown size. "
      "If a shipment is missing from the records, a link may be missing too."
    </p>
    <ul class="shortfalls">
      for shortfall in shortfalls key shortfall.site {
        name = name_of(shortfall.site)
        <li>
          <button class="link" on.click={edit_place(name)}>{name}</button>
          " had shipped {shortfall.head.with_commas()} head more than it had by {day_text(shortfall.day)}."
        </li>
      }
    </ul>
  </div>
}
