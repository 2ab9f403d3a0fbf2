// A slow model of which records add up. It tries every order of the trucks.
import ../records { Records, Shipment }
import ./ground_rules { Pen, can_load, pen_for, plenty, splits }

// Whether the trucks could go in some order, by date, with none taking more than its ranch has
// ready.
pub fn can_be_shipped(records: Records) -> Bool {
  var herds = Map<Pen, Int>(), seen = Set<(List<Int>, List<Shipment>)>()
  for it in records.places { herds[Pen { place: it.name }] = it.own_herd else plenty }
  for it in records.shipments { _ = herds.get_or_insert(pen_for(records, it), 0) }
  can_finish(records, herds, records.shipments, edit seen)
}

fn can_finish(
  records: Records,
  herds: Map<Pen, Int>,
  waiting: [Shipment],
  edit seen: Set<(List<Int>, List<Shipment>)>,
) -> Bool {
  if not seen.add((herds.values(), waiting)) { return false }
  for next in waiting {
    if waiting.any(it => it.date < next.date) { continue }
    pens = herds.keys().filter(pen => can_load(records, pen, next))
    for split in splits(pens.map(pen => herds.get(pen) else 0), next.head) {
      var after = copy herds
      for i, pen in pens { after.get_or_insert(pen, 0) -= split[i] }
      after.get_or_insert(pen_for(records, next), 0) += next.head
      if can_finish(records, after, waiting.filter(it => it != next), edit seen) { return true }
    }
  }

  waiting.is_empty()
}

pub fn has_round_trip_in_a_day(records: Records) -> Bool {
  // Dropping the shipments that nothing follows leaves only those that lead into a circle.
  var left = copy records.shipments
  for _ in records.shipments {
    left = left.filter(it => left.any(next => next.from == it.to and next.date == it.date))
  }

  not left.is_empty()
}
