// A stop is a site on a day when cattle came or went. Everything that happens at a site in one day
// shares a stop, since the records don't say in what order it happened.
import ./calendar { Day }
import ./ledger { Ledger }

// `herd` is the most cattle that can have stayed on until the site's next stop, if that's known.
pub data Stop { site: Size, day: Day, herd: Int?, is_first: Bool, next: Size? = none }

// The stops at a load's two ends.
pub data Leg { from: Size, to: Size }

pub type Timetable {
  pub readonly stops: List<Stop>,
  pub readonly legs: List<Leg>,
  latest: List<Size?>,
}

pub fn Timetable.new(ledger: Ledger) -> Timetable {
  var timetable = Timetable { stops: [], legs: [], latest: List.filled(ledger.sites.size, none) }
  for load in ledger.loads {
    from = timetable.call_at(ledger, load.from, load.day, -load.head)
    to = timetable.call_at(ledger, load.to, load.day, load.head)
    timetable.legs.push(Leg { from, to })
  }

  timetable
}

fn Timetable.call_at(edit self, ledger: Ledger, site: Size, day: Day, change: Int) -> Size {
  position = @stop_for(ledger, site, day)
  if edit @stops[position].herd is some(herd) { herd += change }
  position
}

fn Timetable.stop_for(edit self, ledger: Ledger, site: Size, day: Day) -> Size {
  var herd: Int? = ledger.sites[site].own_herd
  position = @stops.size
  if @latest[site] is some(previous) {
    if @stops[previous].day == day { return previous }
    @stops[previous].next = position
    herd = @stops[previous].herd
  }

  @stops.push(Stop { site, day, herd, is_first: @latest[site] is none })
  @latest[site] = position
  position
}

// Says for each load whether it's on a circle of one day's loads, or could have cattle from one.
// It takes away the stops that nothing leads to, until only the circles and what follows are left.
pub fn Timetable.after_round_trips(self) -> List<Bool> {
  var onward = List.filled(@stops.size, List<Size>())
  for leg in @legs { onward[leg.from].push(leg.to) }
  for i, stop in @stops {
    if stop.next is some(next) { onward[i].push(next) }
  }

  var ways_in = @stops.map(stop => if stop.is_first { 0 } else { 1 })
  for leg in @legs { ways_in[leg.to] += 1 }

  var free = List.filled_by(@stops.size, i => i).filter(i => ways_in[i] == 0)
  while free.pop() is some(i) {
    for next in onward[i] {
      ways_in[next] -= 1
      if ways_in[next] == 0 { free.push(next) }
    }
  }

  @legs.map(leg => ways_in[leg.from] > 0)
}
