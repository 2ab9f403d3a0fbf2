// The ways in which a researcher can change the records.
import ./records {
  Place, Records, Shipment, has_no_twins, is_well_formed, key_of, refuse, says_the_same,
}

// `replacing` is what the researcher saw when her dialog opened, and is none for a new row. A
// removal holds the rows as she saw them too.
pub type Change =
  | put_place(place: Place, replacing: Place?)
  | remove_place(place: Place, shipments: List<Shipment>)
  | put_shipment(shipment: Shipment, replacing: Shipment?)
  | remove_shipment(Shipment)
  | replace_all(others: Records, replacing: Records)

// Fails with a Refusal if the records would no longer make sense.
pub fn changed(take records: Records, change: Change) -> Records {
  claim if succeeds { is_well_formed(result) and has_no_twins(result.places) }

  // She loses no row except those that she gave up, and a shipment keeps both its ends.
  claim if succeeds {
    every place in old records.places { result.places.has(place) or gives_up_place(change, place) }
  }

  claim if succeeds {
    every row in old records.shipments {
      result.shipments.any(it => is_kept_as(change, row, it)) or gives_up_shipment(change, row)
    }
  }

  // Nor does she bring back a row that another tab has deleted.
  claim if succeeds and change is :replace_all(_, replacing) { old records == replacing }

  // She's never told that she has deleted a row that had already changed or gone.
  claim if succeeds and change is :remove_shipment(seen) { old records.shipments.has(seen) }
  claim if succeeds and change is :remove_place(seen, shipments) {
    old records.places.has(seen) and (every row in shipments { old records.shipments.has(row) })
  }

  // What she has just written is there, and nothing else is new.
  claim if succeeds {
    every written in written_shipments(change) {
      result.shipments.any(it => says_the_same(it, written))
    }
  }

  claim if succeeds {
    every row in result.shipments {
      (any written in written_shipments(change) { says_the_same(row, written) })
        or (any kept in old records.shipments { is_kept_as(change, kept, row) })
    }
  }

  match change {
    :put_place(place, none) => records.places.push(place)
    :put_place(place, some(seen)) => replace_place(edit records, seen, place)
    :remove_place(seen, shipments) => remove_place(edit records, seen, shipments)
    :put_shipment(shipment, none) => records.shipments.push(shipment)
    :put_shipment(shipment, some(seen)) => {
      position = records.shipments.find(seen) else refuse_as_stale(seen.id)
      records.shipments[position] = shipment
    }
    :remove_shipment(seen) => {
      if not records.shipments.has(seen) { refuse_as_stale(seen.id) }
      records.shipments.retain(shipment => shipment != seen)
    }
    :replace_all(others, seen) => {
      check_unchanged(records, seen)
      records = others
    }
  }

  records.checked()
}

spec fn is_kept_as(change: Change, before: Shipment, after: Shipment) -> Bool {
  (after.id, after.date, after.head) == (before.id, before.date, before.head)
    and is_same_place(change, before.from, after.from)
    and is_same_place(change, before.to, after.to)
}

spec fn is_same_place(change: Change, before: Str, after: Str) -> Bool {
  match change {
    :put_place(place, some(seen)) if seen.name == before => key_of(after) == key_of(place.name)
    else => key_of(after) == key_of(before)
  }
}

spec fn written_shipments(change: Change) -> [Shipment] {
  match change {
    :put_shipment(shipment, _) => [shipment]
    :replace_all(others, _) => others.shipments
    :put_place(_, _) | :remove_place(_, _) | :remove_shipment(_) => []
  }
}

spec fn gives_up_place(change: Change, place: Place) -> Bool {
  match change {
    :put_place(_, replacing) => replacing == place
    :remove_place(seen, _) => seen == place
    :put_shipment(_, _) | :remove_shipment(_) => false
    :replace_all(_, replacing) => replacing.places.has(place)
  }
}

spec fn gives_up_shipment(change: Change, shipment: Shipment) -> Bool {
  match change {
    :put_place(_, _) => false
    :remove_place(place, seen) =>
      (shipment.from == place.name or shipment.to == place.name) and seen.has(shipment)
    :put_shipment(_, replacing) => replacing == shipment
    :remove_shipment(seen) => seen == shipment
    :replace_all(_, replacing) => replacing.shipments.has(shipment)
  }
}

fn replace_place(edit records: Records, seen: Place, place: Place) {
  position = records.places.find(seen) else refuse_as_stale(seen.name)
  records.places[position] = place
  for edit shipment in records.shipments {
    if shipment.from == seen.name { shipment.from = place.name }
    if shipment.to == seen.name { shipment.to = place.name }
  }
}

fn remove_place(edit records: Records, seen: Place, seen_shipments: [Shipment]) {
  if not records.places.has(seen) { refuse_as_stale(seen.name) }

  // Their order doesn't matter, and a load may have changed it.
  shipments = shipments_of(records, seen)
  if not (shipments.all(it => seen_shipments.has(it))
      and seen_shipments.all(it => shipments.has(it))) {
    refuse_as_stale("A shipment to or from {seen.name}", how: "added, changed or deleted")
  }

  records.places.retain(place => place != seen)
  records.shipments.retain(shipment => not shipments.has(shipment))
}

pub fn check_unchanged(records: Records, seen: Records) {
  if records == seen { return }
  refuse("Another tab has changed the records since this dialog opened. Cancel, and open it again.")
}

fn refuse_as_stale(what: Str, how: Str = "changed or deleted") -> never {
  refuse("{what} has been {how} in another tab. Cancel, and look at it again.")
}

pub fn shipments_of(records: Records, place: Place) -> List<Shipment> {
  records.shipments.filter(shipment => shipment.from == place.name or shipment.to == place.name)
}

pub fn unused_id(records: Records) -> Text {
  taken = Set.of(records.shipments.map(shipment => key_of(shipment.id)))
  var number = records.shipments.size + 1
  loop {
    id = "S{number.zero_pad(2)}"
    if not taken.has(key_of(id)) { return id }
    number += 1
  }
}
