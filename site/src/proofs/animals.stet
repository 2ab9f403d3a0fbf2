// Each animal keeps a history's rules by itself, and the rules are sums, so all of them do
// together.
part of animals

// These are `fits_load`'s rules for one ride.
spec fn is_fair_ride(ledger: Ledger, ride: Ride) -> Bool {
  load = ledger.loads.get(ride.load) else return false
  if ride.has_grazed { return ends_chain(ledger, ride.load) }
  if ledger.sites[load.from].cleared_on is some(period) { period.last >= load.day }
}

proof fn ride_is_fair(ledger: Ledger, raised_at: Size, rides: [Ride], hop: Int) {
  require is_journey(ledger, raised_at, rides) and 0 <= hop < rides.size
  claim is_fair_ride(ledger, rides[hop])
  decreases hop

  if hop > 0 and rides[hop - 1].has_grazed {
    ride_is_fair(ledger, raised_at, rides, hop - 1)
    chain_goes_on(ledger, rides[hop - 1].load, rides[hop].load)
  }
}

proof fn animals_fit_load(ledger: Ledger, animals: [Animal], i: Int) {
  require could_have_happened(ledger, animals) and 0 <= i < ledger.loads.size
  claim fits_load(ledger, i, grazed_on(all_rides(animals), i))

  prove every animal in animals {
    every hop in 0..animal.rides.size { is_fair_ride(ledger, animal.rides[hop]) }
  } by {
    ride_is_fair(ledger, animal.raised_at, animal.rides, hop)
  }
}

// This is 1 if the ride brought an animal to the site by that day, and -1 if it took one away.
spec fn change_at(loads: [Load], ride: Ride, site: Int, day: Int) -> Int {
  load = loads.get(ride.load) else return 0
  if load.day > day { 0 } else if load.to == site { 1 } else if load.from == site { -1 } else { 0 }
}

spec fn net_riders(loads: [Load], rides: [Ride], has_grazed: Bool, site: Int, day: Int) -> Int {
  rides.sum(ride => if ride.has_grazed == has_grazed {
    change_at(loads, ride, site, day)
  } else {
    0
  })
}

// These are `fits_herd`'s rules for some rides, by animals of which the site raised so many.
spec fn rides_fit_herd(ledger: Ledger, rides: [Ride], raised: Int, site: Int, day: Int) -> Bool {
  require 0 <= site < ledger.sites.size

  (ledger.sites[site].cleared_on is some(period) and period.first <= day
      or net_riders(ledger.loads, rides, true, site, day) >= 0)
    and raised + net_riders(ledger.loads, rides, false, site, day) >= 0
}

// The site's forest may still have been standing when that day began.
spec fn is_standing(ledger: Ledger, site: Int, day: Int) -> Bool {
  0 <= site < ledger.sites.size
    and if ledger.sites[site].cleared_on is some(period) { period.last >= day }
}

// An animal that has just come to the site is one to spare, and that covers it when it leaves.
proof fn journey_fits_herd(
  ledger: Ledger,
  raised_at: Size,
  rides: [Ride],
  hops: Int,
  site: Int,
  day: Int,
) {
  require is_journey(ledger, raised_at, rides) and 0 <= hops <= rides.size
  require is_standing(ledger, site, day)

  spec raised = if raised_at == site { 1 } else { 0 }
  claim rides_fit_herd(ledger, rides[..hops], raised, site, day)
  claim if hops > 0 and change_at(ledger.loads, rides[hops - 1], site, day) == 1 {
    if rides[hops - 1].has_grazed {
      ledger.sites[site].cleared_on is some(period) and period.first <= day
        or net_riders(ledger.loads, rides[..hops], true, site, day) >= 1
    } else {
      raised + net_riders(ledger.loads, rides[..hops], false, site, day) >= 1
    }
  }

  decreases hops

  if hops > 0 {
    journey_fits_herd(ledger, raised_at, rides, hops - 1, site, day)
  }
}

proof fn journeys_fit_herd(ledger: Ledger, animals: [Animal], site: Int, day: Int) {
  require every animal in animals { is_journey(ledger, animal.raised_at, animal.rides) }
  require is_standing(ledger, site, day)
  claim rides_fit_herd(
    ledger,
    all_rides(animals),
    animals.count(animal => animal.raised_at == site),
    site,
    day,
  )
  decreases animals.size

  if animals.last() is some(last) {
    rest = animals[..animals.size - 1]
    journeys_fit_herd(ledger, rest, site, day)
    journey_fits_herd(ledger, last.raised_at, last.rides, last.rides.size, site, day)
  }
}

// Adding up by load or by ride gives the same totals.
proof fn rides_add_up(
  loads: [Load],
  rides: [Ride],
  grazed: [Int],
  heads: [Int],
  site: Int,
  day: Int,
) {
  require grazed.size == loads.size and heads.size == loads.size
  require every i in 0..loads.size {
    grazed[i] == grazed_on(rides, i) and heads[i] == rides.count(ride => ride.load == i)
  }

  claim net_gain(loads, grazed, site, day) == net_riders(loads, rides, true, site, day)
  claim net_gain(loads, heads, site, day)
    == net_riders(loads, rides, true, site, day) + net_riders(loads, rides, false, site, day)
  decreases loads.size

  last = loads.size - 1
  if last >= 0 {
    rides_add_up(loads[..last], rides, grazed[..last], heads[..last], site, day)
    last_load_adds_its_riders(loads, rides, site, day)
  }
}

proof fn last_load_adds_its_riders(loads: [Load], rides: [Ride], site: Int, day: Int) {
  require loads.size > 0

  spec last = loads.size - 1
  spec grazed = grazed_on(rides, last)
  spec others = rides.count(ride => ride.load == last) - grazed
  claim net_riders(loads, rides, true, site, day)
    == net_riders(loads[..last], rides, true, site, day) + signed(loads[last], grazed, site, day)
  claim net_riders(loads, rides, false, site, day)
    == net_riders(loads[..last], rides, false, site, day) + signed(loads[last], others, site, day)

  decreases rides.size

  if rides.size > 0 {
    last_load_adds_its_riders(loads, rides[..rides.size - 1], site, day)
  }
}

spec fn signed(load: Load, count: Int, site: Int, day: Int) -> Int {
  if load.day > day { return 0 }
  if load.to == site { count } else if load.from == site { -count } else { 0 }
}

proof fn animals_fit_herd(ledger: Ledger, animals: [Animal], site: Int, day: Int) {
  require could_have_happened(ledger, animals)
  require 0 <= site < ledger.sites.size

  spec grazed = grazed_counts(ledger, animals)
  claim fits_herd(ledger, grazed, site, day)

  if is_standing(ledger, site, day) {
    journeys_fit_herd(ledger, animals, site, day)
    rides_add_up(ledger.loads, all_rides(animals), grazed, head_counts(ledger.loads), site, day)
  }
}

// This is what `fits_herd_since` adds to the own herd, for some rides.
spec fn others_since(loads: [Load], rides: [Ride], site: Int, since: Int, day: Int) -> Int {
  net_riders(loads, rides, false, site, day) + net_riders(loads, rides, true, site, since)
}

// An animal is one to spare if it came without having grazed, or was there by the earlier day.
proof fn journey_fits_herd_since(
  ledger: Ledger,
  raised_at: Size,
  rides: [Ride],
  hops: Int,
  site: Int,
  since: Int,
  day: Int,
) {
  require is_journey(ledger, raised_at, rides) and 0 <= hops <= rides.size and since <= day

  spec spare = (if raised_at == site { 1 } else { 0 })
    + others_since(ledger.loads, rides[..hops], site, since, day)
  claim spare >= 0
  claim if hops > 0 {
    last = rides[hops - 1]
    if change_at(ledger.loads, last, site, if last.has_grazed { since } else { day }) == 1 {
      spare >= 1
    }
  }

  decreases hops

  if hops > 0 {
    journey_fits_herd_since(ledger, raised_at, rides, hops - 1, site, since, day)
  }
}

proof fn journeys_fit_herd_since(
  ledger: Ledger,
  animals: [Animal],
  site: Int,
  since: Int,
  day: Int,
) {
  require every animal in animals { is_journey(ledger, animal.raised_at, animal.rides) }
  require since <= day
  claim animals.count(animal => animal.raised_at == site)
      + others_since(ledger.loads, all_rides(animals), site, since, day)
    >= 0
  decreases animals.size

  if animals.last() is some(last) {
    journeys_fit_herd_since(ledger, animals[..animals.size - 1], site, since, day)
    journey_fits_herd_since(ledger, last.raised_at, last.rides, last.rides.size, site, since, day)
  }
}

proof fn animals_fit_herd_since(
  ledger: Ledger,
  animals: [Animal],
  site: Int,
  since: Int,
  day: Int,
) {
  require could_have_happened(ledger, animals)
  require 0 <= site < ledger.sites.size

  spec grazed = grazed_counts(ledger, animals)
  claim fits_herd_since(ledger, grazed, site, since, day)

  if since <= day {
    journeys_fit_herd_since(ledger, animals, site, since, day)
    rides_add_up(ledger.loads, all_rides(animals), grazed, head_counts(ledger.loads), site, since)
    rides_add_up(ledger.loads, all_rides(animals), grazed, head_counts(ledger.loads), site, day)
  }
}
