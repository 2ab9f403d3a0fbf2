import random
import ./helpers { cleared_in, all_bounds, look_alikes, plant, ranch, records_of, shipment_on }
import ./ledger { Ledger }
import ./model
import ./tracer { Tracer }

fn example() -> Records {
  records_of(
    [ranch("A", 5), ranch("B", 5), plant("P")],
    [(1, "A", "B", 3), (2, "B", "P", 3), (3, "A", "P", 1)],
  )
}

fn routes(change: Change) -> Text {
  records = changed(example(), change) catch e { return e.reason }
  records.shipments.map(shipment => "{shipment.from}{shipment.to}").join(" ")
}

test "a place's shipments follow it when it's renamed, and go when it's removed" {
  expect routes(:put_place(ranch("Z", 5), ranch("B", 5))) == "AZ ZP AP"
  expect routes(:remove_place("B")) == "AP"
}

test "renaming Boa leaves Boa Vista its shipment" {
  boa = ranch("Boa", none)
  records = Records {
    places: [boa, cleared_in("Boa Vista", "2024-01-10"), plant("P")],
    shipments: [
      shipment_on("2024-02-01", "S1", "Boa", "P", 10),
      shipment_on("2024-02-01", "S2", "Boa Vista", "P", 30),
    ],
  }

  renamed = changed(records, :put_place(ranch("Nova", none), boa))
  total = Tracer(Ledger(renamed)).find(:deliveries(2)).bounds
  expect total.link() == :certain and total.share() == "30 of 40"
}

test "renaming any place changes nothing but that name, and no bound" (seed: u64) {
  var rng = random.new(seed)
  var names: List<Text> = ["Boa", "Boá", "Boa Vista", "BoaVista", "Vista", "Boa (2)", "Vista Boa"]
  rng.shuffle(edit names)
  world = if rng.below(2) == 0 {
    model.busy_world(edit rng)
  } else {
    model.downhill_world(edit rng)
  }

  ids = world.shipments.map(shipment => shipment.id)
  before = model.relabeled(world, names, ids)
  for i, place in before.places {
    var new_names = copy names
    new_names[i] = if rng.below(2) == 0 { names[6] } else { place.name.upper_ascii() }
    after = changed(before, :put_place(Place { ..place, name: new_names[i] }, place))
    expect after == model.relabeled(world, new_names, ids)
    expect all_bounds(after) == all_bounds(before)
  }
}

const is_stale = "has been changed or deleted in another tab. Cancel, and look at it again."

test "a change that would spoil the records is refused" {
  expect routes(:put_place(ranch("A", 5), ranch("B", 5))) == "There's already a place called A."
  expect routes(:put_place(plant("B"), ranch("B", 5))) == "S1 can't leave B, which is a plant."
  expect routes(:put_place(ranch("Z", 5), ranch("Z", 5))) == "Z {is_stale}"
  expect routes(:put_shipment(example().shipments[0], Shipment {
    ..example().shipments[0],
    id: "S9",
  })) == "S9 {is_stale}"

  expect routes(:put_shipment(example().shipments[0], Shipment {
    ..example().shipments[0],
    head: 4,
  })) == "S0 {is_stale}"
}

test "a new shipment is offered an ID that's free" {
  var records = example()
  for spelling in look_alikes("s04") {
    records.shipments[0].id = spelling
    expect unused_id(records) == "S05"
  }
}
