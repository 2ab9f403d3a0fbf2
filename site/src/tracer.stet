// Works out the bounds for a load, or for all that a buyer took in.
import ./animals { Animal, could_have_happened, grazed_counts, what_happened_is_a_history }
import ./bounds { Bounds }
import ./cattle { Cattle }
import ./ceiling { Fact, ceiling, marks_chains, weighted }
import ./chains { ends_chain, find_chained }
import ./fences { fence_limit }
import ./herd_flows { bottlenecks }
import ./histories { head_counts, is_history, marked_total }
import ./ledger { Ledger }
import ./networks { Networks, Supplies }
import ./stay_flows { loads_with_room }
import ./stops { Timetable }

// A delivery is direct if it came straight from a cleared ranch. One that left within the
// clearing's day, month or year could be either.
pub type Target = load(Size) | deliveries(Size) | direct(Size) | indirect(Size) | either(Size)

// There are no supplies if no chain leads to the target, since nothing is searched for then.
pub data Finding { bounds: Bounds, grazed: Supplies? = none, others: Supplies? = none }

pub type Tracer {
  pub readonly ledger: Ledger,
  pub readonly is_chained: List<Bool>,
  pub readonly is_after_round_trip: List<Bool>,
  timetable: Timetable,
  grazed_networks: Networks,
  other_networks: Networks,
}
  claim marks_chains(@ledger, @is_chained)

pub fn Tracer.new(ledger: Ledger) -> Tracer {
  claim identical(result.ledger, ledger)

  timetable = Timetable(ledger)
  is_after_round_trip = timetable.after_round_trips()
  is_chained = find_chained(ledger)
  grazed_networks = Networks(ledger, timetable, is_chained, :grazed)
  other_networks = Networks(ledger, timetable, is_chained, :other)
  Tracer { ledger, is_chained, is_after_round_trip, timetable, grazed_networks, other_networks }
}

// The loads are judged together, so an animal that could be in any of them is only counted once.
pub fn Tracer.find(self, target: Target) -> Finding {
  claim are_bounds_of(@ledger, target, result.bounds)

  // That covers whatever the animals really did.
  claim every animals: List<Animal> {
    if could_have_happened(@ledger, animals) {
      really_grazed = total_in(@ledger, target, grazed_counts(@ledger, animals))
      result.bounds.least <= really_grazed <= result.bounds.most
    }
  } by {
    what_happened_is_a_history(@ledger, animals)
  }

  // Nobody is accused who could be innocent, or cleared who could be linked.
  claim every grazed: List<Int> {
    if is_history(@ledger, grazed) {
      result.bounds.link()
        != (if total_in(@ledger, target, grazed) == 0 { :certain } else { :unlinked })
    }
  }

  rough = @rough_bounds(target)
  if rough.most == 0 { return Finding { bounds: rough } }

  is_chosen = List.filled_by(@ledger.loads.size, i => includes(@ledger, target, i))
  grazed = @grazed_networks.find_supplies(is_chosen)
  others = @other_networks.find_supplies(is_chosen)
  var most = @signed_limit(target, 1, bottlenecks(@timetable.stops, grazed.by_herds, :grazed))
  var least = -@signed_limit(target, -1, bottlenecks(@timetable.stops, others.by_herds, :other))

  // The stays give limits of their own, and the tighter is taken, so they can never widen a bound.
  if @limit_by_stays(target, is_chosen, grazed, :grazed) is some(limit) { most = min(most, limit) }
  if @limit_by_stays(target, is_chosen, others, :other) is some(limit) {
    least = max(least, rough.head - limit)
  }

  most = most.clamp(0, rough.most)
  Finding { bounds: Bounds(least.clamp(0, most), most, rough.head), grazed, others }
}

// An upper limit on the cattle of one kind in the target, if there are stays.
fn Tracer.limit_by_stays(
  self,
  target: Target,
  is_chosen: [Bool],
  supplies: Supplies,
  cattle: Cattle,
) -> Int? {
  proved require marks_target(@ledger, target, is_chosen)
  spec head = total_in(@ledger, target, head_counts(@ledger.loads))
  claim every grazed: List<Int> {
    if result is some(limit) and is_history(@ledger, grazed) {
      count = total_in(@ledger, target, grazed)
      (if cattle == :grazed { count } else { head - count }) <= limit
    }
  }

  is_inside = loads_with_room(@ledger, try supplies.by_stays)
  fence_limit(@ledger, @is_chained, is_chosen, is_inside, cattle)
}

fn includes(ledger: Ledger, target: Target, i: Size) -> Bool {
  require i < ledger.loads.size
  claim result == is_part_of(ledger, target, i)

  load = ledger.loads[i]
  match target {
    :load(position) => i == position
    :deliveries(site) => load.to == site
    :direct(site) => load.to == site and ledger.is_after_clearing(load.from, load.day)
    :indirect(site) => load.to == site and not ledger.may_be_after_clearing(load.from, load.day)
    :either(site) => load.to == site
      and ledger.may_be_after_clearing(load.from, load.day)
      and not ledger.is_after_clearing(load.from, load.day)
  }
}

// These bounds go by the chains alone, and ignore the size of each herd.
fn Tracer.rough_bounds(self, target: Target) -> Bounds {
  spec heads = @ledger.loads.map(load => Int(load.head))
  claim result.least == 0 and result.head == total_in(@ledger, target, heads)
  claim every grazed: List<Int> {
    if is_history(@ledger, grazed) { 0 <= total_in(@ledger, target, grazed) <= result.most }
  }

  claim result.most == 0
    or (any i in 0..heads.size { is_part_of(@ledger, target, i) and @is_chained[i] })

  var head = 0, most = 0
  for at, load in @ledger.loads {
    invariant every grazed: List<Int> {
      if is_history(@ledger, grazed) { 0 <= total_in(@ledger, target, grazed[..at]) <= most }
    }

    if not includes(@ledger, target, at) { continue }
    head += load.head
    if @is_chained[at] { most += load.head }
  }

  Bounds(0, most, head)
}

// An upper limit on the grazed cattle in the target, or with a sign of -1, on minus that number.
fn Tracer.signed_limit(self, target: Target, sign: Int, facts: [Fact]) -> Int {
  proved require sign == 1 or sign == -1
  claim every grazed: List<Int> {
    if is_history(@ledger, grazed) { sign * total_in(@ledger, target, grazed) <= result }
  }

  goal =
    List.filled_by(@ledger.loads.size, i => if includes(@ledger, target, i) { sign } else { 0 })
  prove every grazed: List<Int> {
    if grazed.size == goal.size {
      weighted(goal, grazed) == sign * total_in(@ledger, target, grazed)
    }
  } by {
    goal_counts_target(@ledger, target, sign, goal, grazed)
  }

  ceiling(@ledger, @is_chained, goal, facts)
}

// The claims use this and not `includes`, so that a slip there can't change what they mean.
spec fn is_part_of(ledger: Ledger, target: Target, i: Int) -> Bool {
  require 0 <= i < ledger.loads.size

  load = ledger.loads[i]
  cleared_on = ledger.sites[load.from].cleared_on
  match target {
    :load(position) => i == position
    :deliveries(site) => load.to == site
    :direct(site) => load.to == site and cleared_on is some(it) and it.last < load.day
    :indirect(site) => load.to == site and not (cleared_on is some(it) and it.first <= load.day)
    :either(site) => load.to == site and cleared_on is some(it) and it.first <= load.day <= it.last
  }
}

spec fn marks_target(ledger: Ledger, target: Target, marks: [Bool]) -> Bool {
  marks.size == ledger.loads.size
    and (every i in 0..marks.size { marks[i] == is_part_of(ledger, target, i) })
}

// The bounds are about all the target's cattle, a link has a chain, and no history is outside them.
// This has a name because the buyers' cards and the step-back list promise it too.
pub spec fn are_bounds_of(ledger: Ledger, target: Target, bounds: Bounds) -> Bool {
  bounds.head == total_in(ledger, target, head_counts(ledger.loads))
    and (bounds.most == 0
      or any i in 0..ledger.loads.size { is_part_of(ledger, target, i) and ends_chain(ledger, i) })
    and (every grazed: List<Int> {
      if is_history(ledger, grazed) {
        bounds.least <= total_in(ledger, target, grazed) <= bounds.most
      }
    })
}

// Given a count for each load, this adds up those of the target's loads.
pub spec fn total_in(ledger: Ledger, target: Target, counts: [Int]) -> Int {
  require counts.size <= ledger.loads.size
  decreases counts.size

  if counts.is_empty() { return 0 }
  last = counts.size - 1
  total_in(ledger, target, counts[..last])
    + (if is_part_of(ledger, target, last) { counts[last] } else { 0 })
}

proof fn goal_counts_target(ledger: Ledger, target: Target, sign: Int, goal: [Int], counts: [Int]) {
  require goal.size == counts.size <= ledger.loads.size and (sign == 1 or sign == -1)
  require every i in 0..goal.size {
    goal[i] == (if is_part_of(ledger, target, i) { sign } else { 0 })
  }

  claim weighted(goal, counts) == sign * total_in(ledger, target, counts)
  decreases goal.size

  last = goal.size - 1
  if last >= 0 {
    goal_counts_target(ledger, target, sign, goal[..last], counts[..last])
  }
}

pub proof fn a_load_is_its_own_total(ledger: Ledger, position: Size, counts: [Int]) {
  require counts.size <= ledger.loads.size
  claim total_in(ledger, :load(position), counts) == (counts.get(position) else 0)
}

// Each delivery is counted under just one of a buyer's three labels.
pub proof fn routes_add_up(ledger: Ledger, buyer: Size, counts: [Int]) {
  require counts.size <= ledger.loads.size
  claim total_in(ledger, :deliveries(buyer), counts)
    == total_in(ledger, :direct(buyer), counts)
      + total_in(ledger, :indirect(buyer), counts)
      + total_in(ledger, :either(buyer), counts)
}
