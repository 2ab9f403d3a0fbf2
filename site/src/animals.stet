// What could really have happened, told one animal at a time. This is the brief's own meaning, with
// no balances or chains in it. Nothing in this file runs on the page.
import ./chains { can_feed, chain_goes_on, ends_chain }
import ./fences { Fence }
import ./histories {
  are_apart, are_counted, fits_fence, fits_fences, fits_herd, fits_herd_since, fits_load,
  has_no_gap, head_counts, herd_counts, is_all_forest, is_history, marked_total, net_gain,
}
import ./ledger { Ledger, Load }
import ./rows { keeps_stay }

part proofs/animals
part proofs/fenced_animals

// `has_grazed` says whether the animal had been on cleared land by the time that it was loaded.
pub data Ride { load: Size, has_grazed: Bool }

// It may be born at any time before its first ride, and die at any time after its last.
pub data Animal { raised_at: Size, rides: List<Ride> = [] }

// Every load had as many animals as its record says, and no ranch raised more than its own herd.
pub spec fn could_have_happened(ledger: Ledger, animals: [Animal]) -> Bool {
  (every animal in animals { is_journey(ledger, animal.raised_at, animal.rides) })
    and (every i, load in ledger.loads {
      all_rides(animals).count(ride => ride.load == i) == load.head
    })
    and (every i, site in ledger.sites {
      if site.own_herd is some(herd) { animals.count(animal => animal.raised_at == i) <= herd }
    })
}

// Each ride is possible, and no truck is ridden twice.
spec fn is_journey(ledger: Ledger, raised_at: Size, rides: [Ride]) -> Bool {
  (every ride in rides { ride.load < ledger.loads.size })
    and (every hop in 0..rides.size { can_ride(ledger, raised_at, rides, hop) })
    and (every later in 0..rides.size {
      every earlier in 0..later { rides[earlier].load != rides[later].load }
    })
}

// An animal leaves from where it is, and within the stay there if it came by shipment. It has
// grazed if it had already, or if that ranch was cleared before it left. Within the clearing's
// day, month or year, either may have come first.
spec fn can_ride(ledger: Ledger, raised_at: Size, rides: [Ride], hop: Int) -> Bool {
  require 0 <= hop < rides.size and every ride in rides { ride.load < ledger.loads.size }

  load = ledger.loads[rides[hop].load]
  is_there = if hop == 0 {
    load.from == raised_at
  } else {
    last = ledger.loads[rides[hop - 1].load]
    load.from == last.to and keeps_stay(ledger.sites[load.from].stay, last.day, load.day)
  }

  if not is_there { return false }
  if hop > 0 and rides[hop - 1].has_grazed { return rides[hop].has_grazed }
  period = ledger.sites[load.from].cleared_on else return not rides[hop].has_grazed
  period.first <= load.day <= period.last or rides[hop].has_grazed == (period.last < load.day)
}

spec fn all_rides(animals: [Animal]) -> [Ride] { animals.flat_map(animal => animal.rides) }

// For each load, the number of its animals that had been on cleared land.
pub spec fn grazed_counts(ledger: Ledger, animals: [Animal]) -> [Int] {
  range_list(0, ledger.loads.size).map(i => grazed_on(all_rides(animals), i))
}

spec fn grazed_on(rides: [Ride], load: Int) -> Int {
  rides.count(ride => ride.load == load and ride.has_grazed)
}

// So a claim about every history leaves out nothing that could have happened.
pub proof fn what_happened_is_a_history(ledger: Ledger, animals: [Animal]) {
  require could_have_happened(ledger, animals)
  claim is_history(ledger, grazed_counts(ledger, animals))

  grazed = grazed_counts(ledger, animals)
  prove every i in 0..grazed.size { fits_load(ledger, i, grazed[i]) } by {
    animals_fit_load(ledger, animals, i)
  }

  prove every site in 0..ledger.sites.size {
    every day: Int { fits_herd(ledger, grazed, site, day) }
  } by {
    animals_fit_herd(ledger, animals, site, day)
  }

  prove every site in 0..ledger.sites.size {
    every since: Int {
      every day: Int { fits_herd_since(ledger, grazed, site, since, day) }
    }
  } by {
    animals_fit_herd_since(ledger, animals, site, since, day)
  }

  animals_fit_fences(ledger, animals)
}
