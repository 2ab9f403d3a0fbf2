// The ways in which a researcher can change the records.
import ./records { Place, Records, Shipment, is_well_formed, refuse }

// `replacing` has the old name or ID of a row that's being edited, and is none for a new row.
pub type Change =
  | put_place(place: Place, replacing: Text?)
  | remove_place(name: Text)
  | put_shipment(shipment: Shipment, replacing: Text?)
  | remove_shipment(id: Text)
  | replace_all(Records)

// Fails with a Refusal if the records would no longer make sense.
pub fn changed(take records: Records, change: Change) -> Records {
  claim if succeeds { is_well_formed(result) }

  match change {
    :put_place(place, none) => records.places.push(place)
    :put_place(place, some(name)) => replace_place(edit records, name, place)
    :remove_place(name) => {
      records.places.retain(place => place.name != name)
      records.shipments.retain(shipment => shipment.from != name and shipment.to != name)
    }
    :put_shipment(shipment, none) => records.shipments.push(shipment)
    :put_shipment(shipment, some(id)) => {
      position =
        records.shipments.find_where(it => it.id == id) else refuse("{id} has been deleted.")
      records.shipments[position] = shipment
    }
    :remove_shipment(id) => records.shipments.retain(shipment => shipment.id != id)
    :replace_all(others) => records = others
  }

  records.checked()
}

fn replace_place(edit records: Records, name: Str, place: Place) {
  position =
    records.places.find_where(it => it.name == name) else refuse("{name} has been deleted.")
  records.places[position] = place
  for edit shipment in records.shipments {
    if shipment.from == name { shipment.from = place.name }
    if shipment.to == name { shipment.to = place.name }
  }
}

pub fn unused_id(records: Records) -> Text {
  var number = records.shipments.size + 1
  loop {
    id = "S{number.zero_pad(2)}"
    if not records.shipments.any(shipment => shipment.id.equals_no_case_ascii(id)) { return id }
    number += 1
  }
}
