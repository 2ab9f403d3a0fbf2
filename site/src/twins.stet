// Names and IDs that only look alike used to count as different, so saved records may have such
// twins. They're told apart by a number, since merging them would change the bounds.
import unicode
import ./records { Place, Records, Shipment, is_well_formed, key_of }

pub data Renaming { before: Text, after: Text }

pub data Opened {
  records: Records,
  renamed_places: List<Renaming>,
  renamed_shipments: List<Renaming>,
}

// Fails with a Refusal if there's anything else wrong with the records.
pub fn tell_twins_apart(saved: Records) -> Opened {
  claim if succeeds { is_well_formed(result.records) }

  // Nothing changes but names and IDs.
  claim if succeeds {
    result.records.places.size == saved.places.size
      and result.records.shipments.size == saved.shipments.size
  }

  claim if succeeds {
    every i, place in result.records.places {
      place == Place { ..saved.places[i], name: place.name }
    }
  }

  claim if succeeds {
    every i, row in result.records.shipments {
      (row.date, row.head) == (saved.shipments[i].date, saved.shipments[i].head)
    }
  }

  // Each place keeps its shipments.
  claim if succeeds {
    every i, row in result.records.shipments {
      every j, place in result.records.places {
        (if saved.shipments[i].from == saved.places[j].name { row.from == place.name })
          and (if saved.shipments[i].to == saved.places[j].name { row.to == place.name })
      }
    }
  }

  names = number_twins(saved.places.map(place => place.name))
  ids = number_twins(saved.shipments.map(shipment => shipment.id))
  records = Records {
    places: saved.places.map(place => Place { ..place, name: renamed(names, place.name) }),
    shipments: saved.shipments.map(shipment => Shipment {
      ..shipment,
      id: renamed(ids, shipment.id),
      from: renamed(names, shipment.from),
      to: renamed(names, shipment.to),
    }),
  }

  Opened {
    records: records.checked(),
    renamed_places: names.values(),
    renamed_shipments: ids.values(),
  }
}

// What names were compared by when there could be twins. It says which one a saved shipment means.
fn former_key(name: Str) -> Text { unicode.name_key(name).words().list().join(" ") }

// The renamings, by their former keys. A name that shows nothing gets a number too.
fn number_twins(names: [Text]) -> Map<Text, Renaming> {
  keys = names.map(name => key_of(name))
  taken = Set.of(keys)
  var last_numbers = Map<Text, Int>(), renamings = Map<Text, Renaming>()
  for i, name in names {
    edit number = last_numbers.get_or_insert(keys[i], 0)
    number += 1
    if number == 1 and not keys[i].is_empty() { continue }
    while number == 1 or taken.has(key_of("{name} ({number})")) { number += 1 }
    renamings[former_key(name)] = Renaming { before: name, after: "{name} ({number})" }
  }

  renamings
}

fn renamed(renamings: Map<Text, Renaming>, name: Str) -> Text {
  if renamings.is_empty() { return name }
  renamings.get(former_key(name))?.after else name
}
