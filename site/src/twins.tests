import random
import ./helpers { all_bounds, plant, ranch, records_of }
import ./model/worlds { downhill_world, relabeled }
import ./records { Refusal }
import ./sheets { Sheets }

fn opened_names(names: List<Text>) -> List<Text> {
  tell_twins_apart(records_of(names.map(name => plant(name)), [])).records.places
    .map(place => place.name)
}

test "a later twin gets the next number that's free" {
  expect opened_names(["A", "a\u{200b}", "B", "\u{ad}A"])
    == ["A", "a\u{200b} (2)", "B", "\u{ad}A (3)"]
  expect opened_names(["A\u{200b}", "A", "a\u{a0}(2)", "A (2)"])
    == ["A\u{200b}", "A (3)", "a\u{a0}(2)", "A (2) (2)"]
}

test "a name that shows nothing gets a number too" {
  expect opened_names(["\u{ad}", "\u{200b}", "(3)"]) == ["\u{ad} (2)", "\u{200b} (4)", "(3)"]
}

test "a shipment from one twin to the other keeps both ends, in whatever case it names them" {
  saved = records_of([ranch("A", 1), ranch("A\u{ad}", 1)], [(1, "a\u{ad}", "a", 1)])
  shipment = tell_twins_apart(saved).records.shipments[0]
  expect (shipment.from, shipment.to) == ("A\u{ad} (2)", "A")
}

test "two places that were never told apart are still refused" {
  expect opened_names(["A", "a"]) fails Refusal { .. }
}

// The page used to take all of these for different names.
const spellings: List<Text> = [
  "Boa Fé",
  "Boa\u{a0}Fé",
  "boa\u{202f}fé",
  "Boa Fé\u{200b}",
  "\u{200e}Boa Fé",
  "Boa Fe\u{ad}\u{301}",
  "Boa Fé (2)",
  "Boa Fé\u{a0}(2)",
  "Boa Fé (4)",
  "Boa Fe",
  "\u{ad}",
  "\u{200e}",
  "(2)",
]

test "saved twins open with every row and bound as before, and can be downloaded" (seed: u64) {
  var rng = random.new(seed), names = copy spellings, ids = copy spellings
  rng.shuffle(edit names)
  rng.shuffle(edit ids)
  plain = downhill_world(edit rng)
  saved = relabeled(plain, names, ids)

  opened = tell_twins_apart(saved)
  new_names = opened.records.places.map(place => place.name)
  new_ids = opened.records.shipments.map(shipment => shipment.id)
  expect opened.records == relabeled(plain, new_names, new_ids)
  expect all_bounds(opened.records) == all_bounds(saved)
  expect opened.renamed_places == expect_only_twins_to_change(names, new_names)
  expect opened.renamed_shipments == expect_only_twins_to_change(ids, new_ids)
  expect Sheets(opened.records).records() == opened.records
}

fn expect_only_twins_to_change(names: [Text], new_names: [Text]) -> List<Renaming> {
  var changes = List<Renaming>()
  for i, after in new_names {
    key = key_of(names[i])
    expect (after != names[i]) == (key.is_empty() or names[..i].any(it => key_of(it) == key))
    if after != names[i] { changes.push(Renaming { before: names[i], after }) }
  }

  changes
}
