// Short ways to write records. A day is a day of January 2025.
import time
import unicode
import ./bounds { Bounds }
import ./buyers { rank_buyers }
import ./calendar { Day }
import ./clearing { Clearing }
import ./examples { find_example }
import ./ledger { Ledger }
import ./records { Days, Herd, Place, Records, Shipment }
import ./sheets { Sheets }
import ./tracer { Finding, Tracer }

pub fn january(day: Int) -> time.Date { time.Date.of(2025, 1, day) else panic("not in January") }
pub fn day(of_january: Int) -> Day { january(of_january).day_number() }

pub fn ranch(name: Str, own_herd: Herd?) -> Place { Place { name, own_herd } }
pub fn cleared(name: Str, day: Int) -> Place { Place { name, cleared_on: :day(january(day)) } }

pub fn cleared_in(name: Str, date: Str) -> Place {
  Place { name, cleared_on: Clearing.read(date) else panic("not a clearing date") }
}

pub fn plant(name: Str) -> Place { Place { name, kind: :plant } }

pub fn staying(place: Place, shortest_stay: Days?, longest_stay: Days?) -> Place {
  Place { ..place, shortest_stay, longest_stay }
}

pub fn without_stays(records: Records) -> Records {
  Records { ..records, places: records.places.map(place => staying(place, none, none)) }
}

pub fn shipment_on(date: Str, id: Str, from: Str, to: Str, head: Int) -> Shipment {
  Shipment { id, date: time.Date.parse(date) else panic("not a date"), from, to, head }
}

// Each shipment is its day, its two ends and its head count. Their IDs are S0, S1 and so on.
pub fn records_of(places: [Place], rows: [(Int, Str, Str, Int)]) -> Records {
  var shipments = List<Shipment>()
  for i, (day, from, to, head) in rows {
    shipments.push(Shipment { id: "S{i}", date: january(day), from, to, head })
  }

  Records { places, shipments }
}

pub fn ledger_of(places: [Place], rows: [(Int, Str, Str, Int)]) -> Ledger {
  Ledger(records_of(places, rows))
}

pub const two_places = "name,kind,own_herd,cleared_on\nA,ranch,,\nP,plant,,\n"

// What Load would say is wrong with these sheets.
pub fn sheet_problems(places: Str, shipments: Str) -> List<Text> {
  _ = Sheets { places, shipments }.records() catch e { return e.problems }
  []
}

// The bounds of each shipment, and then each figure on the buyers' cards.
pub fn all_bounds(records: Records) -> List<Bounds> {
  tracer = Tracer(Ledger(records))
  List.filled_by(records.shipments.size, i => tracer.find(:load(i)).bounds)
    + rank_buyers(tracer).flat_map(it => [it.total, it.direct, it.indirect, it.either])
}

pub fn is_explained(ledger: Ledger, finding: Finding) -> Bool {
  find_example(ledger, finding, :grazed)?.head() == finding.bounds.most
    and find_example(ledger, finding, :other)?.head() == finding.bounds.head - finding.bounds.least
}

// The spellings of a name with each kind of space, and with each character that prints nothing.
pub fn look_alikes(name: Str) -> List<Text> {
  spaces = characters_with("White_Space")
  var spellings = spaces.map(space => name.replace(" ", "{space}"))
  for unseen in characters_with("Default_Ignorable_Code_Point") + characters_with("Cc") {
    if spaces.has(unseen) { continue }

    // It goes at both ends and in every gap, even that between a letter and its accent.
    spellings.push("{unseen}" + unicode.nfd(name).char_list().map(c => "{c}{unseen}").join(""))
  }

  spellings
}

fn characters_with(property: Str) -> List<Char> {
  var found = List<Char>()
  for range in (unicode.property_ranges(property) else panic("no such property")).chunks(2) {
    for code in range[0]..=range[1] { found.push(Char(code)) }
  }

  found
}
