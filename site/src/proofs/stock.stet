// Why sending the oldest arrivals first needs just as many of a ranch's own as its worst days do.
part of stock

// This is `uncovered` in rows.stet, for loads.
pub spec fn excess(loads: [Load], site: Int, stay: Stay, days: [Int], by_day: Int) -> Int {
  all_sent(loads, site, days, by_day) - all_ready(loads, site, stay, days, by_day)
}

spec fn all_sent(loads: [Load], site: Int, days: [Int], by_day: Int) -> Int {
  loads.sum(load => sent_on(load, site, days, by_day))
}

spec fn all_ready(loads: [Load], site: Int, stay: Stay, days: [Int], by_day: Int) -> Int {
  claim result >= 0

  loads.sum(load => ready_on(load, site, stay, days, by_day))
}

pub spec fn sent_on(load: Load, site: Int, days: [Int], by_day: Int) -> Int {
  if load.from == site and load.day <= by_day and days.has(load.day) { load.head } else { 0 }
}

pub spec fn ready_on(load: Load, site: Int, stay: Stay, days: [Int], by_day: Int) -> Int {
  can_leave = any day in days { keeps_stay(stay, load.day, day) }
  if load.to == site and load.day <= by_day and can_leave { load.head } else { 0 }
}

pub spec fn never_runs_short(loads: [Load], site: Int, stay: Stay, own_herd: Int) -> Bool {
  every days: List<Int> {
    every day: Day { excess(loads, site, stay, days, day) <= own_herd }
  }
}

pub spec fn is_first_shortfall(loads: [Load], stay: Stay, own_herd: Int, it: Shortfall) -> Bool {
  it.head > 0
    and (any days: List<Int> {
      excess(loads, it.site, stay, days, it.day) == own_herd + it.head
    })
    and (every days: List<Int> {
      excess(loads, it.site, stay, days, it.day) <= own_herd + it.head
    })
    and (every days: List<Int> {
      every day: Day {
        if day < it.day { excess(loads, it.site, stay, days, day) <= own_herd }
      }
    })
}

spec fn moved_by(load: Load, day: Int) -> Int {
  if load.day <= day { load.head } else { 0 }
}

spec fn arrived_by(loads: [Load], site: Int, day: Int) -> Int {
  claim result >= 0

  loads.sum(load => if load.to == site { moved_by(load, day) } else { 0 })
}

spec fn left_by(loads: [Load], site: Int, day: Int) -> Int {
  loads.sum(load => if load.from == site { moved_by(load, day) } else { 0 })
}

spec fn is_rising(days: [Int]) -> Bool {
  every later in 0..days.size {
    every earlier in 0..later { days[earlier] < days[later] }
  }
}

spec fn overstayed_on(loads: [Load], site: Int, stay: Stay, day: Int) -> Int {
  if stay.longest is some(longest) { arrived_by(loads, site, day - longest - 1) } else { 0 }
}

spec fn waited_on(loads: [Load], site: Int, stay: Stay, day: Int) -> Int {
  arrived_by(loads, site, day - (stay.shortest else 0))
}

spec fn is_departure(loads: [Load], site: Int, stay: Stay, it: Departure) -> Bool {
  it.head == left_by(loads, site, it.day) - left_by(loads, site, it.day - 1)
    and it.overstayed == overstayed_on(loads, site, stay, it.day)
    and it.ready == waited_on(loads, site, stay, it.day)
}

// There's a departure for each day on which the site sent a load, in order.
spec fn is_plan(loads: [Load], site: Int, stay: Stay, plan: [Departure]) -> Bool {
  (every it in plan { is_departure(loads, site, stay, it) })
    and (every later in 0..plan.size {
      every earlier in 0..later { plan[earlier].day < plan[later].day }
    })
    and (every load in loads {
      load.from != site or any it in plan { it.day == load.day }
    })
}

// These two are `Used`, after so many departures.
spec fn arrivals_after(plan: [Departure], count: Int) -> Int {
  require 0 <= count <= plan.size
  decreases count

  if count == 0 { return 0 }
  last = plan[count - 1]
  min(max(arrivals_after(plan, count - 1), last.overstayed) + last.head, last.ready)
}

spec fn own_after(plan: [Departure], count: Int) -> Int {
  require 0 <= count <= plan.size
  decreases count

  if count == 0 { return 0 }
  last = plan[count - 1]
  wanted = max(arrivals_after(plan, count - 1), last.overstayed) + last.head
  own_after(plan, count - 1) + max(0, wanted - last.ready)
}

proof fn filters_keep_totals(loads: [Load], site: Int, day: Int) {
  claim loads.filter(load => load.from == site).sum(load => moved_by(load, day))
    == left_by(loads, site, day)
  claim loads.filter(load => load.to == site).sum(load => moved_by(load, day))
    == arrived_by(loads, site, day)
}

proof fn totals_grow(loads: [Load], site: Int, early: Int, late: Int) {
  require early <= late
  claim arrived_by(loads, site, early) <= arrived_by(loads, site, late)
  claim left_by(loads, site, early) <= left_by(loads, site, late)
}

// No choice of days needs more.

proof fn sends_no_more(loads: [Load], site: Int, days: [Int], last: Int, by_day: Int) {
  require every load in loads { load.from != site or load.day <= last or load.day > by_day }

  spec head = if days.has(last) {
    left_by(loads, site, last) - left_by(loads, site, last - 1)
  } else {
    0
  }

  claim all_sent(loads, site, days, by_day) <= all_sent(loads, site, days, last - 1) + head

  decreases loads.size

  if loads.size > 0 {
    sends_no_more(loads[..loads.size - 1], site, days, last, by_day)
  }
}

// A chosen day's own arrivals are ready, besides any older ones that other days can use.
proof fn has_no_fewer(loads: [Load], site: Int, stay: Stay, days: [Int], day: Int, by_day: Int) {
  require days.has(day) and if stay.longest is some(longest) { by_day >= day - longest }

  spec older = if stay.longest is some(longest) {
    all_ready(loads, site, stay, days, day - longest - 1)
  } else {
    0
  }

  spec waited = arrived_by(loads, site, min(by_day, day - (stay.shortest else 0)))
  claim all_ready(loads, site, stay, days, by_day)
    >= older + waited - overstayed_on(loads, site, stay, day)

  decreases loads.size

  if loads.size > 0 {
    has_no_fewer(loads[..loads.size - 1], site, stay, days, day, by_day)
  }
}

// What the arrivals up to `cut` didn't cover came from the own herd, or from the arrivals after it.
proof fn days_are_covered(
  loads: [Load],
  site: Int,
  stay: Stay,
  plan: [Departure],
  count: Int,
  days: [Int],
  by_day: Int,
  cut: Int,
) {
  require is_plan(loads, site, stay, plan) and 0 <= count <= plan.size
  require count == plan.size or by_day < plan[count].day

  spec sent = all_sent(loads, site, days, by_day)
  claim sent <= own_after(plan, count) + arrivals_after(plan, count)
  claim sent - all_ready(loads, site, stay, days, cut)
    <= own_after(plan, count) + max(0, arrivals_after(plan, count) - arrived_by(loads, site, cut))

  decreases count

  if count == 0 { return }

  day = plan[count - 1].day
  prove is_departure(loads, site, stay, plan[count - 1])
  sends_no_more(loads, site, days, day, by_day)
  days_are_covered(loads, site, stay, plan, count - 1, days, day - 1, cut)
  if not days.has(day) { return }
  if stay.longest is some(longest) {
    if cut < day - longest {
      totals_grow(loads, site, cut, day - longest - 1)
      return
    }

    days_are_covered(loads, site, stay, plan, count - 1, days, day - 1, day - longest - 1)
  }

  has_no_fewer(loads, site, stay, days, day, cut)
}

proof fn days_need_no_more(
  loads: [Load],
  site: Int,
  stay: Stay,
  plan: [Departure],
  count: Int,
  days: [Int],
  day: Int,
) {
  require is_plan(loads, site, stay, plan) and 0 <= count <= plan.size
  require count == plan.size or day < plan[count].day
  claim excess(loads, site, stay, days, day) <= own_after(plan, count)
  decreases count

  if count > 0 and day < plan[count - 1].day {
    days_need_no_more(loads, site, stay, plan, count - 1, days, day)
    return
  }

  days_are_covered(loads, site, stay, plan, count, days, day, day)
  if count > 0 {
    totals_grow(loads, site, plan[count - 1].day - (stay.shortest else 0), day)
  }
}

proof fn no_days_need_more(loads: [Load], site: Int, stay: Stay, plan: [Departure], count: Int) {
  require is_plan(loads, site, stay, plan) and 0 <= count <= plan.size
  claim every days: List<Int> {
    every day: Day {
      if count == plan.size or day < plan[count].day {
        excess(loads, site, stay, days, day) <= own_after(plan, count)
      }
    }
  } by {
    days_need_no_more(loads, site, stay, plan, count, days, day)
  }
}

// Some choice of days needs them all.

// The worst choice among the first departures' days, or the worst of those that include the last.
spec fn worst_days(plan: [Departure], count: Int, has_last: Bool) -> [Int] {
  require 0 <= count <= plan.size
  claim result.size <= count and every day in result {
    any i in 0..count { plan[i].day == day }
  }

  decreases 2 * count + (if has_last { 0 } else { 1 })

  if count == 0 { return [] }
  last = plan[count - 1]
  if has_last {
    return worst_days(plan, count - 1, arrivals_after(plan, count - 1) > last.overstayed)
      + [last.day]
  }

  if own_after(plan, count) > own_after(plan, count - 1) {
    worst_days(plan, count, true)
  } else {
    worst_days(plan, count - 1, false)
  }
}

// A further day adds its load, and no more than its own arrivals. With the day `before` among those
// chosen, it adds none that were ready by then.
proof fn day_adds_excess(
  loads: [Load],
  site: Int,
  stay: Stay,
  days: [Int],
  before: Int,
  day: Int,
  by_day: Int,
) {
  require stay.is_sound() and not days.has(day) and before <= day <= by_day

  spec gain =
    excess(loads, site, stay, days + [day], by_day) - excess(loads, site, stay, days, by_day)
  spec lack =
    left_by(loads, site, day) - left_by(loads, site, day - 1) - waited_on(loads, site, stay, day)
  claim gain >= lack + overstayed_on(loads, site, stay, day)
  claim if days.has(before) { gain >= lack + waited_on(loads, site, stay, before) }

  decreases loads.size

  if loads.size > 0 {
    day_adds_excess(loads[..loads.size - 1], site, stay, days, before, day, by_day)
  }
}

proof fn worst_days_need_all(
  loads: [Load],
  site: Int,
  stay: Stay,
  plan: [Departure],
  count: Int,
  by_day: Int,
) {
  require is_plan(loads, site, stay, plan) and 0 <= count <= plan.size
  require stay.is_sound()
  require count == 0 or plan[count - 1].day <= by_day
  claim if count > 0 {
    excess(loads, site, stay, worst_days(plan, count, true), by_day)
      >= own_after(plan, count) + arrivals_after(plan, count) - plan[count - 1].ready
  }

  claim excess(loads, site, stay, worst_days(plan, count, false), by_day) >= own_after(plan, count)
  decreases count

  if count == 0 { return }
  last = plan[count - 1]
  days = worst_days(plan, count - 1, arrivals_after(plan, count - 1) > last.overstayed)
  before = plan[max(count - 2, 0)]
  worst_days_need_all(loads, site, stay, plan, count - 1, by_day)
  day_adds_excess(loads, site, stay, days, before.day, last.day, by_day)
}

proof fn some_days_need_all(loads: [Load], site: Int, stay: Stay, plan: [Departure], count: Size) {
  require is_plan(loads, site, stay, plan) and 0 < count <= plan.size
  require stay.is_sound()

  spec day = plan[count - 1].day
  claim any days: List<Int> {
    excess(loads, site, stay, days, day) == own_after(plan, count)
  }

  worst_days_need_all(loads, site, stay, plan, count, day)
  days_need_no_more(loads, site, stay, plan, count, worst_days(plan, count, false), day)
}
