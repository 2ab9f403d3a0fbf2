// Limits that hold in every history.
//
// We want a limit on a weighted total of the grazed cattle in each load. Each fact about a ranch's
// herd is an amount that's never negative, so adding one to the total can only raise it. With the
// right facts most of the weights cancel, and what's left is easy to limit. The limit is true
// whichever facts are used, so the search that chooses them needs no proof.
import ./calendar { Day }
import ./cattle { Cattle }
import ./chains { ends_chain }
import ./histories { head_counts, is_history, net_gain }
import ./ledger { Ledger, Load, net_arrivals }

// By the end of this day, this ranch hadn't sent on more of such cattle than it had.
// A fact about the others may start from the end of an earlier day, when they were at most its
// whole herd.
pub data Fact { site: Size, day: Day, cattle: Cattle, since: Day? = none }

pub spec fn weighted(weights: [Int], counts: [Int]) -> Int {
  require counts.size == weights.size
  decreases weights.size

  if weights.is_empty() { return 0 }
  last = weights.size - 1
  weighted(weights[..last], counts[..last]) + weights[last] * counts[last]
}

pub spec fn marks_chains(ledger: Ledger, is_chained: [Bool]) -> Bool {
  is_chained.size == ledger.loads.size
    and (every i in 0..is_chained.size { is_chained[i] == ends_chain(ledger, i) })
}

pub fn ceiling(ledger: Ledger, is_chained: [Bool], goal: [Int], facts: [Fact]) -> Int {
  proved require goal.size == ledger.loads.size and marks_chains(ledger, is_chained)
  claim every grazed: List<Int> {
    if is_history(ledger, grazed) { weighted(goal, grazed) <= result }
  }

  var weights: List<Int> = goal, slack = 0
  for fact in facts {
    invariant every grazed: List<Int> {
      if is_history(ledger, grazed) { weighted(goal, grazed) <= weighted(weights, grazed) + slack }
    }

    slack += add_fact(ledger, fact, edit weights)
  }

  slack + greatest_total(ledger, is_chained, weights)
}

// Returns the part of the fact that's a plain number. A fact that needn't be true is ignored.
fn add_fact(ledger: Ledger, fact: Fact, edit weights: List<Int>) -> Int {
  proved require weights.size == ledger.loads.size
  claim weights.size == ledger.loads.size
  claim every grazed: List<Int> {
    if is_history(ledger, grazed) {
      weighted(old weights, grazed) <= weighted(weights, grazed) + result
    }
  }

  Fact { site, day, cattle, since } = fact
  match cattle {
    :grazed => {
      if ledger.may_be_after_clearing(site, day) { return 0 }
      weights = shifted(weights, ledger.loads, site, day, 1)
      0
    }
    :other => {
      if ledger.is_after_clearing(site, day) { return 0 }
      own_herd = ledger.sites[site].own_herd else return 0
      weights = shifted(weights, ledger.loads, site, day, -1)
      if since is some(start) and start <= day {
        weights = shifted(weights, ledger.loads, site, start, 1)
      }

      own_herd + net_arrivals(ledger.loads, site, day)
    }
  }
}

fn shifted(weights: [Int], loads: [Load], site: Int, day: Day, sign: Int) -> List<Int> {
  proved require weights.size == loads.size and (sign == 1 or sign == -1)
  claim result.size == loads.size
  claim every grazed: List<Int> {
    if grazed.size == loads.size {
      weighted(result, grazed)
        == weighted(weights, grazed) + sign * net_gain(loads, grazed, site, day)
    }
  } by {
    shift_adds_net_gain(weights, result, loads, grazed, site, day, sign)
  }

  List.filled_by(loads.size, i => weights[i] + sign * loads[i].direction(site, day))
}

// The most that the total could be, if each load were free of the others.
fn greatest_total(ledger: Ledger, is_chained: [Bool], weights: [Int]) -> Int {
  proved require weights.size == ledger.loads.size and marks_chains(ledger, is_chained)
  claim every grazed: List<Int> {
    if is_history(ledger, grazed) { weighted(weights, grazed) <= result }
  }

  var total = 0
  for i, load in ledger.loads {
    invariant every grazed: List<Int> {
      if is_history(ledger, grazed) { weighted(weights[..i], grazed[..i]) <= total }
    }

    is_full = if weights[i] > 0 {
      is_chained[i]
    } else {
      ledger.is_after_clearing(load.from, load.day)
    }

    if is_full { total += weights[i] * load.head }
  }

  total
}

proof fn shift_adds_net_gain(
  before: [Int],
  after: [Int],
  loads: [Load],
  grazed: [Int],
  site: Int,
  day: Day,
  sign: Int,
) {
  require before.size == loads.size and after.size == loads.size and grazed.size == loads.size
  require sign == 1 or sign == -1
  require every i, load in loads { after[i] == before[i] + sign * load.direction(site, day) }
  claim weighted(after, grazed)
    == weighted(before, grazed) + sign * net_gain(loads, grazed, site, day)
  decreases loads.size

  last = loads.size - 1
  if last >= 0 {
    shift_adds_net_gain(
      before[..last],
      after[..last],
      loads[..last],
      grazed[..last],
      site,
      day,
      sign,
    )
  }
}
