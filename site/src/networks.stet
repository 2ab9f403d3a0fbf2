// The two searches for cattle of one kind. One goes by the head counts. The other goes by the
// stays, and is only made if some are kept.
import ./cattle { Cattle }
import ./flows { Network, Supply }
import ./herd_flows { herd_network }
import ./ledger { Ledger }
import ./stay_flows { stay_network }
import ./stops { Timetable }

pub type Networks { by_herds: Network, by_stays: Network? }
pub data Supplies { by_herds: Supply, by_stays: Supply? }

pub fn Networks.new(
  ledger: Ledger,
  timetable: Timetable,
  is_chained: [Bool],
  cattle: Cattle,
) -> Networks {
  Networks {
    by_herds: herd_network(ledger, timetable, cattle),
    by_stays: if ledger.has_stays() { stay_network(ledger, is_chained, cattle) } else { none },
  }
}

pub fn Networks.find_supplies(self, is_chosen: [Bool]) -> Supplies {
  Supplies {
    by_herds: @by_herds.find_supply(is_chosen),
    by_stays: @by_stays?.find_supply(is_chosen),
  }
}
