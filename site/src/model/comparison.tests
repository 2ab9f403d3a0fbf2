// The one way in which the page's bounds are compared with the slow models.
import ../bounds { Bounds }
import ../ledger { Ledger }
import ../records { Records }
import ../tracer { Target }
import ./ground_rules { as_trusted, era, place_called }
import ./journeys { most_brought }
import ./plays { all_histories }
import ./truck_orders { has_round_trip_in_a_day }
import ./worlds { plant_p, plant_q }

// Each load, and each figure on the two plants' cards.
pub fn all_targets(records: Records) -> List<Target> {
  var targets = List.filled_by(records.shipments.size, i => Target.load(i))
  for site in [plant_p, plant_q] {
    targets += [:deliveries(site), :direct(site), :indirect(site), :either(site)]
  }

  targets
}

// The positions of a target's shipments among the records. The ledger only gives a load's ID.
pub fn rows_of(records: Records, ledger: Ledger, target: Target) -> List<Size> {
  List.filled_by(records.shipments.size, row => Size(row)).filter(row => {
    shipment = records.shipments[row]
    left_in = era(place_called(records, shipment.from), shipment.date)
    match target {
      :load(position) => shipment.id == ledger.loads[position].id
      :deliveries(site) => shipment.to == records.places[site].name
      :direct(site) => shipment.to == records.places[site].name and left_in == :cleared
      :indirect(site) => shipment.to == records.places[site].name and left_in == :forest
      :either(site) => shipment.to == records.places[site].name and left_in == :either
    }
  })
}

// Bounds always hold all that could have happened. This is how much more is promised of them.
pub type Tightness = exact | no_wider_than_journeys | only_safe

pub fn promised_tightness(records: Records) -> Tightness {
  if has_stays(records) and has_stays(as_trusted(records)) { return :no_wider_than_journeys }
  if has_round_trip_in_a_day(records) { :only_safe } else { :exact }
}

fn has_stays(records: Records) -> Bool {
  records.places.any(place => place.shortest_stay is not none or place.longest_stay is not none)
}

pub fn expect_to_fit_model(records: Records, ledger: Ledger, answers: [(Target, Bounds)]) {
  // With stays, the page may report a circle that some order would have saved. Its bounds then have
  // to hold for all that the counts which it kept would allow.
  played = if has_stays(records) { as_trusted(records) } else { records }
  histories = all_histories(played)
  tightness = promised_tightness(records)
  for (target, bounds) in answers {
    rows = rows_of(records, ledger, target)
    counts = histories.map(history => rows.sum(row => history[row]))
    expect bounds.head == rows.sum(row => records.shipments[row].head)
    expect counts.all(count => bounds.least <= count <= bounds.most)
    match tightness {
      :exact => expect counts.min() == bounds.least and counts.max() == bounds.most
      :no_wider_than_journeys => {
        expect bounds.most <= most_brought(played, rows, true)
        expect bounds.least >= bounds.head - most_brought(played, rows, false)
      }
      :only_safe => {}
    }
  }
}
