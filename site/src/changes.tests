import random
import ./helpers { cleared_in, all_bounds, look_alikes, plant, ranch, records_of, shipment_on }
import ./ledger { Ledger }
import ./messages { stale_row }
import ./model/worlds { busy_world, downhill_world, relabeled }
import ./tracer { Tracer }

fn example() -> Records {
  records_of(
    [ranch("A", 5), ranch("B", 5), plant("P")],
    [(1, "A", "B", 3), (2, "B", "P", 3), (3, "A", "P", 1)],
  )
}

fn routes(change: Change) -> Text {
  records = changed(example(), change) catch e { return e.reason }
  records.shipments.map(shipment => "{shipment.from}{shipment.to}").join(" ")
}

test "a place's shipments follow it when it's renamed, and go when it's removed" {
  expect routes(:put_place(ranch("Z", 5), ranch("B", 5))) == "AZ ZP AP"
  expect routes(:remove_place(ranch("B", 5), example().shipments[..2])) == "AP"
}

test "renaming Boa leaves Boa Vista its shipment" {
  boa = ranch("Boa", none)
  records = Records {
    places: [boa, cleared_in("Boa Vista", "2024-01-10"), plant("P")],
    shipments: [
      shipment_on("2024-02-01", "S1", "Boa", "P", 10),
      shipment_on("2024-02-01", "S2", "Boa Vista", "P", 30),
    ],
  }

  renamed = changed(records, :put_place(ranch("Nova", none), boa))
  total = Tracer(Ledger(renamed)).find(:deliveries(2)).bounds
  expect total.link() == :certain and total.share() == "30 of 40"
}

test "renaming any place changes nothing but that name, and no bound" (seed: u64) {
  var rng = random.new(seed)
  var names: List<Text> = ["Boa", "Boá", "Boa Vista", "BoaVista", "Vista", "Boa (2)", "Vista Boa"]
  rng.shuffle(edit names)
  world = if rng.below(2) == 0 { busy_world(edit rng) } else { downhill_world(edit rng) }

  ids = world.shipments.map(shipment => shipment.id)
  before = relabeled(world, names, ids)
  for i, place in before.places {
    var new_names = copy names
    new_names[i] = if rng.below(2) == 0 { names[6] } else { place.name.upper_ascii() }
    after = changed(before, :put_place(Place { ..place, name: new_names[i] }, place))
    expect after == relabeled(world, new_names, ids)
    expect all_bounds(after) == all_bounds(before)
  }
}

test "a change that would spoil the records is refused" {
  expect routes(:put_place(ranch("A", 5), ranch("B", 5))) == "There's already a place called A."
  expect routes(:put_place(plant("B"), ranch("B", 5))) == "S1 can't leave B, which is a plant."
  expect routes(:put_place(ranch("Z", 5), ranch("Z", 5))) == stale_row("Z")
  expect routes(:put_shipment(example().shipments[0], Shipment {
    ..example().shipments[0],
    id: "S9",
  })) == stale_row("S9")

  expect routes(:put_shipment(example().shipments[0], Shipment {
    ..example().shipments[0],
    head: 4,
  })) == stale_row("S0")
}

test "Delete is refused exactly when another tab has changed one of the rows that it would take" {
  seen = example()
  [a, b, p] = seen.places else panic("there are three")
  [s0, s1, s2] = seen.shipments else panic("there are three")
  deletions: List<(Text, Change)> = [
    ("A", :remove_place(a, shipments_of(seen, a))),
    ("B", :remove_place(b, shipments_of(seen, b))),
    ("P", :remove_place(p, shipments_of(seen, p))),
    ("S0", :remove_shipment(s0)),
    ("S1", :remove_shipment(s1)),
    ("S2", :remove_shipment(s2)),
  ]

  // Each of the other tab's changes, with the deletions that it stops.
  cases: List<(Change, Text)> = [
    (:put_place(ranch("Z", 5), none), ""),
    (:put_place(ranch("B", 6), b), "B"),
    (:put_place(ranch("Z", 5), b), "A B P S0 S1"),
    (:remove_place(a, [s0, s2]), "A B P S0 S2"),
    (:put_shipment(Shipment { ..s0, id: "S9" }, none), "A B"),
    (:put_shipment(Shipment { ..s1, head: 2 }, s1), "B P S1"),
    (:put_shipment(Shipment { ..s2, from: "B" }, s2), "A B P S2"),
    (:remove_shipment(s2), "A P S2"),
    (:replace_all(Records { places: [p, b, a], shipments: [s2, s1, s0] }, seen), ""),
  ]

  for (theirs, stopped) in cases {
    newest = changed(seen, theirs)
    var refused = List<Text>()
    for (what, deletion) in deletions {
      _ = changed(newest, deletion) catch e {
        expect e.reason.ends_with("in another tab. Cancel, and look at it again.")
        refused.push(what)
        continue
      }
    }

    expect refused.join(" ") == stopped
  }
}

test "a new shipment is offered an ID that's free" {
  var records = example()
  for spelling in look_alikes("s04") {
    records.shipments[0].id = spelling
    expect unused_id(records) == "S05"
  }
}
