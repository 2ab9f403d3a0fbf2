// A slow model of how wide a bound may be where there are stays.
import ../records { Records }
import ./ground_rules { era, is_within_stay, plenty }
import ./worlds { site_called }

// The most grazed cattle, or the most others, that could be brought to these shipments together,
// keeping the stays and overloading no truck. It lists every journey, and tries each number of
// animals on each.
pub fn most_brought(records: Records, rows: [Size], is_grazed: Bool) -> Int {
  shipments = records.shipments
  var journeys = List<List<Size>>(), waiting: List<List<Size>> = rows.map(row => [row])
  while waiting.pop() is some(journey) {
    first = shipments[journey[0]]
    site = site_called(first.from)
    place = records.places[site]
    if is_grazed and era(place, first.date) != :forest {
      journeys.push(journey)
      continue
    }

    if not is_grazed {
      if era(place, first.date) == :cleared { continue }
      journeys.push(journey + [shipments.size + site])
    }

    for row, it in shipments {
      if it.to == first.from
          and is_within_stay(place, it.date, first.date)
          and not journey.has(row) {
        waiting.push([row] + journey)
      }
    }
  }

  herds = records.places.map(place => Int(place.own_herd else plenty))
  most_on(journeys, shipments.map(it => Int(it.head)) + herds)
}

// Each journey lists the trucks and the herd whose room it takes up.
fn most_on(journeys: [List<Size>], room: [Int]) -> Int {
  journey = journeys.first() else return 0
  without = most_on(journeys[1..], room)
  if journey.any(i => room[i] == 0) { return without }
  var left: List<Int> = room
  for i in journey { left[i] -= 1 }
  max(without, 1 + most_on(journeys, left))
}
