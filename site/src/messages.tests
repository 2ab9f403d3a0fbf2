// Refusals that several tests expect. They're written out apart from the page's own.

pub const runs_over =
  "A cell runs over more than one line. Look for a line break or a stray quotation mark."

pub const stale_records =
  "Another tab has changed the records since this dialog opened. Cancel, and open it again."

pub fn stale_row(name: Str) -> Text {
  "{name} has been changed or deleted in another tab. Cancel, and look at it again."
}

pub fn stale_shipments(place: Str) -> Text {
  "A shipment to or from {place} has been added, changed or deleted in another tab. "
    + "Cancel, and look at it again."
}
