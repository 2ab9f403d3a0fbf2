// What lies further back than the end of a trail, and could still reach it in date order and within
// the stays.
import ./calendar { Day }
import ./chains { feeds }
import ./ledger { Ledger }
import ./trail { Trail }

// A load that leads to the trail. `onward` is the next load on its shortest way there.
pub data Lead { hops: Int, onward: Size? }

// The leads are keyed by their loads' positions, with the nearest first.
pub fn find_leads(ledger: Ledger, trail: Trail) -> Map<Size, Lead> {
  var leads = Map<Size, Lead>(), waiting = Deque<Size>()
  for i, load in ledger.loads {
    if not trail.can_follow(ledger, load) { continue }
    leads[i] = Lead { hops: 1, onward: none }
    waiting.push_back(i)
  }

  while waiting.pop_front() is some(next) {
    hops = (leads.get(next) else panic("it was added when it was queued")).hops + 1
    for i, load in ledger.loads {
      if not feeds(ledger, load, ledger.loads[next]) or leads.has(i) or trail.loads.has(load) {
        continue
      }

      leads[i] = Lead { hops, onward: next }
      waiting.push_back(i)
    }
  }

  leads
}

// For each ranch that still matters, the last day on which cattle could leave it to join the trail.
pub fn deadlines(ledger: Ledger, trail: Trail) -> Map<Size, Day> {
  var days = Map<Size, Day>()
  for i, _ in find_leads(ledger, trail) {
    load = ledger.loads[i]
    days[load.from] = max(load.day, days.get(load.from) else load.day)
  }

  for load in trail.loads { days[load.from] = load.day }
  days
}

// Cattle that came to a ranch after one day and before another can't join the trail. They were too
// late for one load that does, if there was one, and too early for the next.
pub data Gap { after: Day?, key before: Day }

// The gaps before each ranch's deadline. Only a longest stay makes any.
pub fn gaps(ledger: Ledger, trail: Trail) -> Map<Size, List<Gap>> {
  leads = find_leads(ledger, trail)
  var found = Map<Size, List<Gap>>(), last_exits = Map<Size, Day>()
  for i, load in ledger.loads {
    before = ledger.sites[load.from].stay.first_arrival(load.day) else continue
    if not leads.has(i) and trail.loads.last_where(it => it.from == load.from) != load { continue }
    after = copy last_exits.get(load.from)
    if not (after is some(day) and day + 1 >= before) {
      found.get_or_insert(load.from, []).push(Gap { after, before })
    }

    last_exits[load.from] = load.day
  }

  found
}

// A load is on the trail, leads to it, reaches the buyer only by another way, or can't reach it.
pub table Standing | fault: Str? {
  followed         | none
  leading          | none
  aside            | none
  too_early        | "too early"
  too_late         | "too late"
}

pub fn standings(ledger: Ledger, trail: Trail) -> List<Standing> {
  start = Trail(trail.buyer)
  (to_trail, to_buyer) = (find_leads(ledger, trail), find_leads(ledger, start))
  (for_trail, for_buyer) = (deadlines(ledger, trail), deadlines(ledger, start))
  List.filled_by(ledger.loads.size, i => {
    load = ledger.loads[i]
    if trail.loads.has(load) { return Standing.followed }
    if to_trail.has(i) { return :leading }
    if to_buyer.has(i) { return :aside }

    // One that fell between two of a ranch's loads is judged by the last that still matters.
    left = for_trail.get(load.to) else for_buyer.get(load.to) else return :too_late
    if ledger.sites[load.to].stay.timing(load.day, left) == :too_early {
      :too_early
    } else {
      :too_late
    }
  })
}

// A trail that ends at this load and keeps as much of the given one as it can. There's none if the
// load can't reach the buyer.
pub fn route_to(ledger: Ledger, trail: Trail, position: Size) -> Trail? {
  for kept in reverse 0..=trail.loads.size {
    var route = trail.first_hops(kept)
    leads = find_leads(ledger, route)
    if not leads.has(position) { continue }

    var way: List<Size> = [position]
    while leads.get(way[0])?.onward is some(next) { way.insert(0, next) }
    for i in way { _ = route.follow(ledger, ledger.loads[i]) }
    return route
  }

  none
}

// Follows the loads with these IDs for as long as they make a trail, which an edit may have broken.
pub fn retrace(ledger: Ledger, buyer: Size, ids: [Text]) -> Trail {
  var trail = Trail(buyer)
  for id in ids {
    load = ledger.loads.first_where(it => it.id == id) else break
    if not trail.follow(ledger, load) { break }
  }

  trail
}
