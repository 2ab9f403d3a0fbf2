// Why sending the oldest arrivals first needs just as many of a ranch's own as its worst days do.
part of stock

// This is `uncovered` in rows.stet, for loads.
pub spec fn excess(loads: [Load], site: Int, stay: Stay, days: [Int], by_day: Int) -> Int {
  loads.sum(load => sent_on(load, site, days, by_day))
    - loads.sum(load => ready_on(load, site, stay, days, by_day))
}

pub spec fn sent_on(load: Load, site: Int, days: [Int], by_day: Int) -> Int {
  if load.from == site and load.day <= by_day and days.has(load.day) { load.head } else { 0 }
}

pub spec fn ready_on(load: Load, site: Int, stay: Stay, days: [Int], by_day: Int) -> Int {
  can_leave = any day in days { keeps_stay(stay, load.day, day) }
  if load.to == site and load.day <= by_day and can_leave { load.head } else { 0 }
}

pub spec fn never_runs_short(loads: [Load], site: Int, stay: Stay, own_herd: Int) -> Bool {
  every days: List<Int> {
    every day: Day { excess(loads, site, stay, days, day) <= own_herd }
  }
}

pub spec fn is_first_shortfall(loads: [Load], stay: Stay, own_herd: Int, it: Shortfall) -> Bool {
  it.head > 0
    and (any days: List<Int> {
      excess(loads, it.site, stay, days, it.day) == own_herd + it.head
    })
    and (every days: List<Int> {
      excess(loads, it.site, stay, days, it.day) <= own_herd + it.head
    })
    and (every days: List<Int> {
      every day: Day {
        if day < it.day { excess(loads, it.site, stay, days, day) <= own_herd }
      }
    })
}
