// Works out the bounds for a load, or for all that a buyer took in.
import ./animals { Animal, could_have_happened, grazed_counts, what_happened_is_a_history }
import ./bounds { Bounds }
import ./cattle { Cattle }
import ./ceiling { Fact, ceiling, marks_chains, weighted }
import ./chains { ends_chain, find_chained }
import ./fences { fence_limit }
import ./flows { Network, Supply }
import ./herd_flows { bottlenecks, herd_network }
import ./histories { head_counts, is_history, marked_total }
import ./ledger { Ledger }
import ./stay_flows { loads_with_room, stay_network }
import ./stops { Timetable }

// A delivery is direct if it came straight from a cleared ranch. One that left within the
// clearing's day, month or year could be either.
pub type Target = load(Size) | deliveries(Size) | direct(Size) | indirect(Size) | either(Size)

// There's a supply from each of the tracer's networks.
pub data Finding { bounds: Bounds, grazed: List<Supply> = [], others: List<Supply> = [] }

pub type Tracer {
  pub readonly ledger: Ledger,
  pub readonly is_chained: List<Bool>,
  pub readonly is_after_round_trip: List<Bool>,
  timetable: Timetable,
  grazed_networks: List<Network>,
  other_networks: List<Network>,
}
  claim marks_chains(@ledger, @is_chained)

pub fn Tracer.new(ledger: Ledger) -> Tracer {
  claim identical(result.ledger, ledger)

  timetable = Timetable(ledger)
  is_after_round_trip = timetable.after_round_trips()
  is_chained = find_chained(ledger)
  grazed_networks = networks(ledger, timetable, is_chained, :grazed)
  other_networks = networks(ledger, timetable, is_chained, :other)
  Tracer { ledger, is_chained, is_after_round_trip, timetable, grazed_networks, other_networks }
}

// The first goes by the head counts. If there are any stays, a second goes by those.
fn networks(
  ledger: Ledger,
  timetable: Timetable,
  is_chained: [Bool],
  cattle: Cattle,
) -> List<Network> {
  var found: List<Network> = [herd_network(ledger, timetable, cattle)]
  if ledger.has_stays() { found.push(stay_network(ledger, is_chained, cattle)) }
  found
}

// The loads are judged together, so an animal that could be in any of them is only counted once.
pub fn Tracer.find(self, target: Target) -> Finding {
  spec loads = @ledger.loads
  claim result.bounds.head == total_in(@ledger, target, loads.map(load => Int(load.head)))
  claim every grazed: List<Int> {
    if is_history(@ledger, grazed) {
      result.bounds.least <= total_in(@ledger, target, grazed) <= result.bounds.most
    }
  }

  // That covers whatever the animals really did.
  claim every animals: List<Animal> {
    if could_have_happened(@ledger, animals) {
      really_grazed = total_in(@ledger, target, grazed_counts(@ledger, animals))
      result.bounds.least <= really_grazed <= result.bounds.most
    }
  } by {
    what_happened_is_a_history(@ledger, animals)
  }

  // Nobody is accused who could be innocent, or cleared who could be linked.
  claim every grazed: List<Int> {
    if is_history(@ledger, grazed) {
      result.bounds.link()
        != (if total_in(@ledger, target, grazed) == 0 { :certain } else { :unlinked })
    }
  }

  // No link is reported without a chain.
  claim result.bounds.link() == :unlinked
    or (any i in 0..loads.size { is_part_of(@ledger, target, i) and ends_chain(@ledger, i) })

  claim are_bounds_of(@ledger, target, result.bounds)

  is_chosen = List.filled_by(@ledger.loads.size, i => includes(@ledger, target, i))
  rough = @rough_bounds(target)
  if rough.most == 0 { return Finding { bounds: rough } }

  grazed = @grazed_networks.map(network => network.find_supply(is_chosen))
  others = @other_networks.map(network => network.find_supply(is_chosen))
  var most = @signed_limit(target, 1, bottlenecks(@timetable.stops, grazed[0], :grazed))
  var least = -@signed_limit(target, -1, bottlenecks(@timetable.stops, others[0], :other))

  // The stays give limits of their own, and the tighter is taken, so they can never widen a bound.
  if @limit_by_stays(target, grazed, :grazed) is some(limit) { most = min(most, limit) }
  if @limit_by_stays(target, others, :other) is some(limit) {
    least = max(least, rough.head - limit)
  }

  most = most.clamp(0, rough.most)
  Finding { bounds: Bounds(least.clamp(0, most), most, rough.head), grazed, others }
}

// An upper limit on the cattle of one kind in the target, if there are stays.
fn Tracer.limit_by_stays(self, target: Target, supplies: [Supply], cattle: Cattle) -> Int? {
  spec head = total_in(@ledger, target, head_counts(@ledger.loads))
  claim every grazed: List<Int> {
    if result is some(limit) and is_history(@ledger, grazed) {
      count = total_in(@ledger, target, grazed)
      (if cattle == :grazed { count } else { head - count }) <= limit
    }
  }

  supply = try supplies.get(1)
  is_chosen = List.filled_by(@ledger.loads.size, i => includes(@ledger, target, i))

  fence_limit(@ledger, @is_chained, is_chosen, loads_with_room(@ledger, supply), cattle)
}

fn includes(ledger: Ledger, target: Target, i: Size) -> Bool {
  require i < ledger.loads.size
  claim result == is_part_of(ledger, target, i)

  load = ledger.loads[i]
  match target {
    :load(position) => i == position
    :deliveries(site) => load.to == site
    :direct(site) => load.to == site and ledger.is_after_clearing(load.from, load.day)
    :indirect(site) => load.to == site and not ledger.may_be_after_clearing(load.from, load.day)
    :either(site) => load.to == site
      and ledger.may_be_after_clearing(load.from, load.day)
      and not ledger.is_after_clearing(load.from, load.day)
  }
}

// These bounds go by the chains alone, and ignore the size of each herd.
fn Tracer.rough_bounds(self, target: Target) -> Bounds {
  spec heads = @ledger.loads.map(load => Int(load.head))
  claim result.least == 0 and result.head == total_in(@ledger, target, heads)
  claim every grazed: List<Int> {
    if is_history(@ledger, grazed) { 0 <= total_in(@ledger, target, grazed) <= result.most }
  }

  claim result.most == 0
    or (any i in 0..heads.size { is_part_of(@ledger, target, i) and @is_chained[i] })

  var head = 0, most = 0
  for at, load in @ledger.loads {
    invariant every grazed: List<Int> {
      if is_history(@ledger, grazed) { 0 <= total_in(@ledger, target, grazed[..at]) <= most }
    }

    if not includes(@ledger, target, at) { continue }
    head += load.head
    if @is_chained[at] { most += load.head }
  }

  Bounds(0, most, head)
}

// An upper limit on the grazed cattle in the target, or with a sign of -1, on minus that number.
fn Tracer.signed_limit(self, target: Target, sign: Int, facts: [Fact]) -> Int {
  proved require sign == 1 or sign == -1
  claim every grazed: List<Int> {
    if is_history(@ledger, grazed) { sign * total_in(@ledger, target, grazed) <= result }
  }

  goal =
    List.filled_by(@ledger.loads.size, i => if includes(@ledger, target, i) { sign } else { 0 })
  prove every grazed: List<Int> {
    if grazed.size == goal.size {
      weighted(goal, grazed) == sign * total_in(@ledger, target, grazed)
    }
  } by {
    goal_counts_target(@ledger, target, sign, goal, grazed)
  }

  ceiling(@ledger, @is_chained, goal, facts)
}

// The claims use this and not `includes`, so that a slip there can't change what they mean.
spec fn is_part_of(ledger: Ledger, target: Target, i: Int) -> Bool {
  require 0 <= i < ledger.loads.size

  load = ledger.loads[i]
  cleared_on = ledger.sites[load.from].cleared_on
  match target {
    :load(position) => i == position
    :deliveries(site) => load.to == site
    :direct(site) => load.to == site and cleared_on is some(it) and it.last < load.day
    :indirect(site) => load.to == site and not (cleared_on is some(it) and it.first <= load.day)
    :either(site) => load.to == site and cleared_on is some(it) and it.first <= load.day <= it.last
  }
}

// The bounds are about all the target's cattle, a link has a chain, and no history is outside them.
pub spec fn are_bounds_of(ledger: Ledger, target: Target, bounds: Bounds) -> Bool {
  bounds.head == total_in(ledger, target, head_counts(ledger.loads))
    and (bounds.most == 0
      or any i in 0..ledger.loads.size { is_part_of(ledger, target, i) and ends_chain(ledger, i) })
    and (every grazed: List<Int> {
      if is_history(ledger, grazed) {
        bounds.least <= total_in(ledger, target, grazed) <= bounds.most
      }
    })
}

// Given a count for each load, this adds up those of the target's loads.
pub spec fn total_in(ledger: Ledger, target: Target, counts: [Int]) -> Int {
  require counts.size <= ledger.loads.size
  decreases counts.size

  if counts.is_empty() { return 0 }
  last = counts.size - 1
  total_in(ledger, target, counts[..last])
    + (if is_part_of(ledger, target, last) { counts[last] } else { 0 })
}

proof fn goal_counts_target(ledger: Ledger, target: Target, sign: Int, goal: [Int], counts: [Int]) {
  require goal.size == counts.size <= ledger.loads.size and (sign == 1 or sign == -1)
  require every i in 0..goal.size {
    goal[i] == (if is_part_of(ledger, target, i) { sign } else { 0 })
  }

  claim weighted(goal, counts) == sign * total_in(ledger, target, counts)
  decreases goal.size

  last = goal.size - 1
  if last >= 0 {
    goal_counts_target(ledger, target, sign, goal[..last], counts[..last])
  }
}

pub proof fn a_load_is_its_own_total(ledger: Ledger, position: Size, counts: [Int]) {
  require counts.size <= ledger.loads.size
  claim total_in(ledger, :load(position), counts) == (counts.get(position) else 0)
}

// Each delivery is counted under just one of a buyer's three labels.
pub proof fn routes_add_up(ledger: Ledger, buyer: Size, counts: [Int]) {
  require counts.size <= ledger.loads.size
  claim total_in(ledger, :deliveries(buyer), counts)
    == total_in(ledger, :direct(buyer), counts)
      + total_in(ledger, :indirect(buyer), counts)
      + total_in(ledger, :either(buyer), counts)
}
