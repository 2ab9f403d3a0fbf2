import ./helpers { january, look_alikes, plant, ranch, records_of }

fn refusal(records: Records) -> Text {
  _ = records.checked() catch e { return e.reason }
  "accepted"
}

fn one_shipment(from: Str, to: Str) -> Records {
  records_of([ranch("São José", 5), plant("Plant")], [(1, from, to, 3)])
}

test "a shipment takes its places' spelling" {
  shipment = one_shipment("SÃO  josé ", "plant").checked().shipments[0]
  expect shipment.from == "São José" and shipment.to == "Plant"
}

test "a shipment goes from a ranch to another known place" {
  expect refusal(one_shipment("Nowhere", "Plant")) == "There's no place called Nowhere."
  expect refusal(one_shipment("São José", "")) == "A shipment needs a place at each end."
  expect refusal(one_shipment("São José", "são josé")) == "S0 can't go from São José to itself."
  expect refusal(one_shipment("Plant", "São José")) == "S0 can't leave Plant, which is a plant."
}

test "a shipment can't be counted twice" {
  var records = one_shipment("São José", "Plant")
  records.shipments.push(Shipment { ..records.shipments[0], id: "s0" })
  expect refusal(records) == "There's already a shipment s0."
  records.shipments[1].id = " "
  expect refusal(records) == "A shipment needs an ID."
}

test "each place has a name of its own, and a plant has no pasture" {
  expect refusal(records_of([ranch(" ", 1)], [])) == "A place needs a name."
  expect refusal(records_of([ranch("A", 1), plant("a")], [])) == "There's already a place called a."
  expect refusal(records_of([Place { ..plant("P"), cleared_on: :day(january(1)) }], []))
    == "P is a plant, so it can't have a herd or a clearing date."
}

test "there's room for 2,000 shipments" {
  var records = one_shipment("São José", "Plant")
  for i in 1..2000 {
    records.shipments.push(Shipment { ..records.shipments[0], id: "S{i}" })
  }

  expect refusal(records) == "accepted"
  records.shipments.push(Shipment { ..records.shipments[0], id: "one more" })
  expect refusal(records) == "There can be at most 2000 shipments."
}

test "whatever looks the same is the same, as a shipment's end, a place's name or an ID" {
  for spelling in look_alikes("São José") {
    expect one_shipment(spelling, "Plant").checked() == one_shipment("São José", "Plant")
    expect refusal(one_shipment("São José", spelling)) == "S0 can't go from São José to itself."
    expect refusal(records_of([plant("São José"), plant(spelling)], []))
      == "There's already a place called {spelling}."

    var records = one_shipment("São José", "Plant")
    records.shipments[0].id = "São José"
    records.shipments.push(Shipment { ..records.shipments[0], id: spelling })
    expect refusal(records) == "There's already a shipment {spelling}."
  }
}

test "a name that shows nothing is no name" {
  for spelling in look_alikes(" ") {
    expect refusal(records_of([plant(spelling)], [])) == "A place needs a name."
    expect refusal(one_shipment(spelling, "Plant")) == "A shipment needs a place at each end."
  }
}

test "accents and gaps still tell names apart" {
  names = ["São José", "Sao Jose", "São João", "Sao Joao", "São\u{200b}João", "Lote 2", "Lote ²"]
  expect refusal(records_of(names.map(plant), [])) == "accepted"
}
