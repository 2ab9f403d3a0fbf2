// An animal rides at most one of a fence's chosen loads, and only if it was raised inside or came
// by a gate. The fence's rules are sums of that.
part of animals

spec fn is_marked(marks: [Bool], i: Int) -> Bool { 0 <= i < marks.size and marks[i] }

spec fn riders(marks: [Bool], rides: [Ride], has_grazed: Bool) -> Int {
  rides.count(ride => is_marked(marks, ride.load) and ride.has_grazed == has_grazed)
}

spec fn raised_by(marks: [Bool], animals: [Animal]) -> Int {
  animals.count(animal => is_marked(marks, animal.raised_at))
}

// These are `fits_fence`'s rules for some rides, by animals of which so many were raised inside.
spec fn rides_fit_fence(ledger: Ledger, fence: Fence, rides: [Ride], raised: Int) -> Bool {
  require has_no_gap(ledger, fence)

  riders(fence.is_chosen, rides, false) <= raised + riders(fence.is_gate, rides, false)
    and (if is_all_forest(ledger, fence.is_inside) {
      riders(fence.is_chosen, rides, true) <= riders(fence.is_gate, rides, true)
    })
}

proof fn came_by_gate(ledger: Ledger, fence: Fence, raised_at: Size, rides: [Ride], hop: Int) {
  require is_journey(ledger, raised_at, rides) and has_no_gap(ledger, fence)
  require 0 <= hop < rides.size
  require fence.is_inside[rides[hop].load] or fence.is_gate[rides[hop].load]
  claim if rides[hop].has_grazed {
    if is_all_forest(ledger, fence.is_inside) { riders(fence.is_gate, rides, true) > 0 }
  } else {
    is_marked(fence.is_sender, raised_at) or riders(fence.is_gate, rides, false) > 0
  }

  decreases hop

  if hop > 0 and not fence.is_gate[rides[hop].load] {
    came_by_gate(ledger, fence, raised_at, rides, hop - 1)
  }
}

proof fn is_chosen_once(
  ledger: Ledger,
  is_chosen: [Bool],
  raised_at: Size,
  rides: [Ride],
  hops: Int,
) {
  require is_journey(ledger, raised_at, rides) and 0 <= hops <= rides.size
  require is_chosen.size == ledger.loads.size and are_apart(ledger, is_chosen)
  claim riders(is_chosen, rides[..hops], true) + riders(is_chosen, rides[..hops], false) <= 1
  decreases hops

  if hops > 0 {
    is_chosen_once(ledger, is_chosen, raised_at, rides, hops - 1)
  }
}

proof fn journey_fits_fence(ledger: Ledger, fence: Fence, raised_at: Size, rides: [Ride]) {
  require is_journey(ledger, raised_at, rides)
  require has_no_gap(ledger, fence) and are_apart(ledger, fence.is_chosen)
  claim rides_fit_fence(
    ledger,
    fence,
    rides,
    if is_marked(fence.is_sender, raised_at) { 1 } else { 0 },
  )

  is_chosen_once(ledger, fence.is_chosen, raised_at, rides, rides.size)
  if rides.find_where(ride => is_marked(fence.is_chosen, ride.load)) is some(hop) {
    came_by_gate(ledger, fence, raised_at, rides, hop)
    prove riders(fence.is_chosen, rides, rides[hop].has_grazed) > 0
  }
}

proof fn journeys_fit_fence(ledger: Ledger, fence: Fence, animals: [Animal]) {
  require every animal in animals { is_journey(ledger, animal.raised_at, animal.rides) }
  require has_no_gap(ledger, fence) and are_apart(ledger, fence.is_chosen)
  claim rides_fit_fence(ledger, fence, all_rides(animals), raised_by(fence.is_sender, animals))
  decreases animals.size

  if animals.last() is some(last) {
    journeys_fit_fence(ledger, fence, animals[..animals.size - 1])
    journey_fits_fence(ledger, fence, last.raised_at, last.rides)
  }
}

// Adding up the marked loads' counts or their rides gives the same totals.
proof fn marked_rides_add_up(marks: [Bool], rides: [Ride], grazed: [Int], heads: [Int]) {
  require grazed.size == heads.size <= marks.size
  require every i in 0..heads.size {
    grazed[i] == grazed_on(rides, i) and heads[i] == rides.count(ride => ride.load == i)
  }

  claim marked_total(marks, grazed) == riders(marks[..heads.size], rides, true)
  claim marked_total(marks, heads) - marked_total(marks, grazed)
    == riders(marks[..heads.size], rides, false)
  decreases heads.size

  last = heads.size - 1
  if last >= 0 {
    marked_rides_add_up(marks, rides, grazed[..last], heads[..last])
    mark_adds_its_riders(marks, rides, last)
  }
}

proof fn mark_adds_its_riders(marks: [Bool], rides: [Ride], last: Int) {
  require 0 <= last < marks.size

  spec grazed = if marks[last] { grazed_on(rides, last) } else { 0 }
  spec all = if marks[last] { rides.count(ride => ride.load == last) } else { 0 }
  claim riders(marks[..last + 1], rides, true) == riders(marks[..last], rides, true) + grazed
  claim riders(marks[..last + 1], rides, false)
    == riders(marks[..last], rides, false) + all - grazed

  decreases rides.size

  if rides.size > 0 { mark_adds_its_riders(marks, rides[..rides.size - 1], last) }
}

proof fn marked_herds_add_up(marks: [Bool], animals: [Animal], herds: [Int]) {
  require herds.size <= marks.size
  require every i in 0..herds.size {
    if marks[i] { animals.count(animal => animal.raised_at == i) <= herds[i] }
  }

  claim raised_by(marks[..herds.size], animals) <= marked_total(marks, herds)
  decreases herds.size

  last = herds.size - 1
  if last >= 0 { marked_herds_add_up(marks, animals, herds[..last]) }
}

proof fn animals_fit_fence(ledger: Ledger, fence: Fence, animals: [Animal]) {
  require could_have_happened(ledger, animals)
  require has_no_gap(ledger, fence) and are_apart(ledger, fence.is_chosen)
  claim fits_fence(ledger, grazed_counts(ledger, animals), fence)

  grazed = grazed_counts(ledger, animals)
  journeys_fit_fence(ledger, fence, animals)
  marked_rides_add_up(fence.is_chosen, all_rides(animals), grazed, head_counts(ledger.loads))
  marked_rides_add_up(fence.is_gate, all_rides(animals), grazed, head_counts(ledger.loads))
  if are_counted(ledger, fence.is_sender) {
    marked_herds_add_up(fence.is_sender, animals, herd_counts(ledger))
  }
}

proof fn animals_fit_fences(ledger: Ledger, animals: [Animal]) {
  require could_have_happened(ledger, animals)
  claim fits_fences(ledger, grazed_counts(ledger, animals))

  prove every fence: Fence {
    if has_no_gap(ledger, fence) and are_apart(ledger, fence.is_chosen) {
      fits_fence(ledger, grazed_counts(ledger, animals), fence)
    }
  } by {
    animals_fit_fence(ledger, fence, animals)
  }
}
