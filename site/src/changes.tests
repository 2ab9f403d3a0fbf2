import ./helpers { look_alikes, plant, ranch, records_of }

fn example() -> Records {
  records_of(
    [ranch("A", 5), ranch("B", 5), plant("P")],
    [(1, "A", "B", 3), (2, "B", "P", 3), (3, "A", "P", 1)],
  )
}

fn routes(change: Change) -> Text {
  records = changed(example(), change) catch e { return e.reason }
  records.shipments.map(shipment => "{shipment.from}{shipment.to}").join(" ")
}

test "a place's shipments follow it when it's renamed, and go when it's removed" {
  expect routes(:put_place(ranch("Z", 5), ranch("B", 5))) == "AZ ZP AP"
  expect routes(:remove_place("B")) == "AP"
}

const is_stale = "has been changed or deleted in another tab. Cancel, and look at it again."

test "a change that would spoil the records is refused" {
  expect routes(:put_place(ranch("A", 5), ranch("B", 5))) == "There's already a place called A."
  expect routes(:put_place(plant("B"), ranch("B", 5))) == "S1 can't leave B, which is a plant."
  expect routes(:put_place(ranch("Z", 5), ranch("Z", 5))) == "Z {is_stale}"
  expect routes(:put_shipment(example().shipments[0], Shipment {
    ..example().shipments[0],
    id: "S9",
  })) == "S9 {is_stale}"

  expect routes(:put_shipment(example().shipments[0], Shipment {
    ..example().shipments[0],
    head: 4,
  })) == "S0 {is_stale}"
}

test "a new shipment is offered an ID that's free" {
  var records = example()
  for spelling in look_alikes("s04") {
    records.shipments[0].id = spelling
    expect unused_id(records) == "S05"
  }
}
