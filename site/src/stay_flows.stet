// The ways in which cattle of one kind could be brought from load to load, keeping the stays and
// overloading no truck. The narrowest part of a flow along them gives fences.stet its best fence.
// Unlike herd_flows.stet, this doesn't ask what filled the rest of each truck.
import ./cattle { Cattle }
import ./flows { Network, Supply, Way }
import ./ledger { Ledger, Load }

// With n loads, node i is the ramp where load i is put on its truck. Then come 2n pens, and last
// each site's own herd.
//
// A busy ranch can have a million pairs of loads of which one feeds the other, so they're joined by
// pens. Pen n + k holds the kth arrival, in order of place and then date, and each pen p below n
// holds pens 2p and 2p + 1. A load's feeders are a run of the arrivals, so a few pens hold just
// those.
pub fn stay_network(ledger: Ledger, is_chained: [Bool], cattle: Cattle) -> Network {
  count = ledger.loads.size
  (first_pen, first_herd) = (count, 3 * count)
  arrivals = List.filled_by(count, i => Size(i)).sorted_by(i => ledger.loads[i].to)
  var ways = List<Way>()
  for rank, i in arrivals {
    load = ledger.loads[i]
    (can_carry, is_origin) = match cattle {
      :grazed => (is_chained[i], ledger.may_be_after_clearing(load.from, load.day))
      :other => (
        not ledger.is_after_clearing(load.from, load.day),
        ledger.sites[load.from].own_herd is none,
      )
    }

    if not can_carry { continue }
    ways.push(Way {
      from: if is_origin { :origin(load.from) } else { :node(i) },
      to: first_pen + count + rank,
      limit: load.head,
      load: i,
    })

    if is_origin { continue }
    for pen in feeding_pens(ledger, arrivals, load) {
      ways.push(Way { from: :node(first_pen + pen), to: i })
    }

    if cattle == :other {
      ways.push(Way { from: :node(first_herd + load.from), to: i })
    }
  }

  for pen in 2..2 * count {
    ways.push(Way { from: :node(first_pen + pen), to: first_pen + pen / 2 })
  }

  for i, site in ledger.sites {
    if cattle == :other {
      ways.push(Way { from: :origin(i), to: first_herd + i, limit: site.own_herd })
    }
  }

  Network(first_herd + ledger.sites.size, ways)
}

// Says for each load whether more cattle could get from its ramp to the chosen loads.
pub fn loads_with_room(ledger: Ledger, supply: Supply) -> [Bool] {
  supply.has_room[..ledger.loads.size]
}

fn feeding_pens(ledger: Ledger, arrivals: [Size], load: Load) -> List<Size> {
  loads = ledger.loads
  stay = ledger.sites[load.from].stay
  first = (load.from, stay.first_arrival(load.day) else loads[0].day)
  last = (load.from, stay.last_arrival(load.day))
  pens_holding(
    loads.size + arrivals.partition_point(i => (loads[i].to, loads[i].day) < first),
    loads.size + arrivals.partition_point(i => (loads[i].to, loads[i].day) <= last),
  )
}

fn pens_holding(take start: Size, take end: Size) -> List<Size> {
  var pens = List<Size>()
  while start < end {
    if start % 2 == 1 { pens.push(start) }
    if end % 2 == 1 { pens.push(end - 1) }
    start = (start + 1) / 2
    end /= 2
  }

  pens
}
