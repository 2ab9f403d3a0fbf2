// The records as a researcher writes them, and what makes a row acceptable.
import fields
import json { Json }
import time
import unicode
import ./clearing { Clearing }

// The work grows at least with the square of the shipments, so more would freeze the page.
pub const max_rows = 2000

pub type Kind = ranch | plant

pub type Head = Int where 1 <= it <= 1_000_000, "must be a whole number from 1 to 1,000,000"
pub type Herd = Int where 0 <= it <= 1_000_000, "must be a whole number from 0 to 1,000,000"
pub type Days = Int where 0 <= it <= 3650, "must be a whole number from 0 to 3,650"

// A ranch's own herd is all the cattle that no shipment brought: those that were there when the
// records begin, and those born since. It's none if nobody has counted them.
// Its stays say how long after arriving an animal can be shipped on, and are none for no limit.
pub data Place {
  name: Text,
  kind: Kind = :ranch,
  own_herd: Herd? = none,
  cleared_on: Clearing? = none,
  shortest_stay: Days? = none,
  longest_stay: Days? = none,
}

pub data Shipment { id: Text, date: time.Date, from: Text, to: Text, head: Head }
pub data Records { places: List<Place> = [], shipments: List<Shipment> = [] }

pub Kind is Json
pub Place is Json
pub Place is fields.Fields
pub Shipment is Json
pub Records is Json

// As in "1 place and 2 shipments".
pub fn Records.size_text(self) -> Text {
  places = @places.size.with_noun("place", "places")
  "{places} and {@shipments.size.with_noun("shipment", "shipments")}"
}

pub data Refusal { reason: Text }

pub fn refuse(reason: Str) -> never { fail Refusal { reason } }

// Two spellings have the same key if they differ only in case, in spacing or in what can't be seen.
pub fn key_of(name: Str) -> Text { unicode.name_key(as_seen(name)).words().list().join(" ") }

// Makes each kind of space a plain one, and leaves out the characters that print nothing.
pub fn as_seen(text: Str) -> Text {
  var seen = ""
  for char in text.chars {
    if char.is_space() { seen.push(' ') } else if not prints_nothing(char) { seen.push_char(char) }
  }

  seen
}

fn prints_nothing(char: Char) -> Bool {
  is_control = char is '\u{0}'..='\u{1f}' | '\u{7f}'..='\u{9f}'
  is_control or unicode.is_default_ignorable(char)
}

// Only a ranch has stays, and its shortest isn't above its longest.
spec fn has_sound_stays(place: Place) -> Bool {
  match (place.shortest_stay, place.longest_stay) {
    (none, none) => true
    (some(shortest), some(longest)) => place.kind == :ranch and shortest <= longest
    else => place.kind == :ranch
  }
}

// Each name means one place, and each shipment goes from a ranch to some other place.
pub spec fn is_well_formed(records: Records) -> Bool {
  places = records.places
  (every later in 0..places.size {
    every earlier in 0..later { places[earlier].name != places[later].name }
  })
    and (every place in places { has_sound_stays(place) })
    and (every shipment in records.shipments {
      shipment.from != shipment.to
        and (any place in places { place.name == shipment.from and place.kind == :ranch })
        and (any place in places { place.name == shipment.to })
    })
}

// No two places have names that look the same.
pub spec fn has_no_twins(places: [Place]) -> Bool {
  every later in 0..places.size {
    every earlier in 0..later { key_of(places[earlier].name) != key_of(places[later].name) }
  }
}

// Two rows say the same if they differ only in how the places' names are spelled.
pub spec fn says_the_same(a: Shipment, b: Shipment) -> Bool {
  (a.id, a.date, a.head) == (b.id, b.date, b.head)
    and key_of(a.from) == key_of(b.from)
    and key_of(a.to) == key_of(b.to)
}

// Takes rows one at a time, and refuses any that doesn't fit with those before it.
pub type Checker {
  pub readonly records: Records = Records {},
  positions: Map<Text, Size> = Map(),
  ids: Set<Text> = Set(),
}
  claim is_well_formed(@records) and has_no_twins(@records.places)
  claim every place in @records.places { @positions.has(key_of(place.name)) }
  claim every key, position in @positions {
    position < @records.places.size and key_of(@records.places[position].name) == key
  }

pub fn Checker.new() -> Checker { Checker {} }

pub fn Checker.add_place(edit self, place: Place) {
  if @records.places.size == max_rows { refuse("There can be at most {max_rows} places.") }
  key = key_of(place.name)
  if key.is_empty() { refuse("A place needs a name.") }
  if @positions.has(key) { refuse("There's already a place called {place.name}.") }
  if place.kind == :plant and (place.own_herd is not none or place.cleared_on is not none) {
    refuse("{place.name} is a plant, so it can't have a herd or a clearing date.")
  }

  check_stays(place)
  @positions[key] = @records.places.size
  @records.places.push(place)
}

fn check_stays(place: Place) {
  if place.kind == :plant and (place.shortest_stay is not none or place.longest_stay is not none) {
    refuse("{place.name} is a plant, so it can't have a stay.")
  }

  if place.shortest_stay is some(shortest)
      and place.longest_stay is some(longest)
      and shortest > longest {
    refuse("The shortest stay can't be above the longest.")
  }
}

// The shipment is stored with its places' own spellings of their names.
pub fn Checker.add_shipment(edit self, shipment: Shipment) {
  if @records.shipments.size == max_rows { refuse("There can be at most {max_rows} shipments.") }
  key = key_of(shipment.id)
  if key.is_empty() { refuse("A shipment needs an ID.") }
  if @ids.has(key) { refuse("There's already a shipment {shipment.id}.") }
  from = copy @place_called(shipment.from)
  to = copy @place_called(shipment.to)
  if from.name == to.name { refuse("{shipment.id} can't go from {from.name} to itself.") }
  if from.kind == :plant {
    refuse("{shipment.id} can't leave {from.name}, which is a plant.")
  }

  @ids.add(key)
  @records.shipments.push(Shipment { ..shipment, from: from.name, to: to.name })
}

fn Checker.place_called(self, name: Str) -> Place {
  key = key_of(name)
  if key.is_empty() { refuse("A shipment needs a place at each end.") }
  position = @positions.get(key) else refuse("There's no place called {name}.")
  @records.places[position]
}

pub fn Records.checked(self) -> Records {
  claim if succeeds { is_well_formed(result) and has_no_twins(result.places) }

  // No row is lost, added or altered.
  claim if succeeds {
    result.places == @places and result.shipments.size == @shipments.size
  }

  claim if succeeds {
    every i, shipment in @shipments { says_the_same(result.shipments[i], shipment) }
  }

  var checker = Checker()
  for place in @places { checker.add_place(place) }
  for shipment in @shipments { checker.add_shipment(shipment) }
  checker.records
}
