import ./helpers { january, plant, ranch, records_of }

fn refusal(records: Records) -> Text {
  _ = records.checked() catch e { return e.reason }
  "accepted"
}

fn one_shipment(from: Str, to: Str) -> Records {
  records_of([ranch("São José", 5), plant("Plant")], [(1, from, to, 3)])
}

test "a shipment takes its places' spelling" {
  shipment = one_shipment("SÃO  josé ", "plant").checked().shipments[0]
  expect shipment.from == "São José" and shipment.to == "Plant"
}

test "a shipment goes from a ranch to another known place" {
  expect refusal(one_shipment("Nowhere", "Plant")) == "There's no place called Nowhere."
  expect refusal(one_shipment("São José", "")) == "A shipment needs a place at each end."
  expect refusal(one_shipment("São José", "são josé")) == "S0 can't go from São José to itself."
  expect refusal(one_shipment("Plant", "São José")) == "S0 can't leave Plant, which is a plant."
}

test "a shipment can't be counted twice" {
  var records = one_shipment("São José", "Plant")
  records.shipments.push(Shipment { ..records.shipments[0], id: "s0" })
  expect refusal(records) == "There's already a shipment s0."
  records.shipments[1].id = " "
  expect refusal(records) == "A shipment needs an ID."
}

test "each place has a name of its own, and a plant has no pasture" {
  expect refusal(records_of([ranch(" ", 1)], [])) == "A place needs a name."
  expect refusal(records_of([ranch("A", 1), plant("a")], [])) == "There's already a place called a."
  expect refusal(records_of([Place { ..plant("P"), cleared_on: january(1) }], []))
    == "P is a plant, so it can't have a herd or a clearing date."
}

test "there's room for 2,000 shipments" {
  var records = one_shipment("São José", "Plant")
  for i in 1..2000 {
    records.shipments.push(Shipment { ..records.shipments[0], id: "S{i}" })
  }

  expect refusal(records) == "accepted"
  records.shipments.push(Shipment { ..records.shipments[0], id: "one more" })
  expect refusal(records) == "There can be at most 2000 shipments."
}
