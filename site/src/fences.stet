// Limits that follow from the stays.
//
// Put a fence round any loads. An animal on one of them was raised by one of their senders, or came
// in by a gate: a load outside that feeds one inside. So the gates and those herds limit what's
// there. The limit is true wherever the fence is put, so the search that chooses it needs no proof.
import ./calendar { Day }
import ./cattle { Cattle }
import ./ceiling { marks_chains }
import ./chains { can_feed }
import ./histories {
  are_apart, are_counted, fits_fence, fits_fences, has_no_gap, head_counts, herd_counts,
  is_all_forest, is_history, marked_total,
}
import ./ledger { Ledger }
import ./rows { keeps_stay }
import ./stays { Stay }

// The first three have a mark for each load, and the last has one for each site.
pub data Fence {
  is_chosen: List<Bool>,
  is_inside: List<Bool>,
  is_gate: List<Bool>,
  is_sender: List<Bool>,
}

// The most cattle of one kind that the chosen loads can have had, if this fence sets a limit.
pub fn fence_limit(
  ledger: Ledger,
  is_chained: [Bool],
  is_chosen: [Bool],
  is_inside: [Bool],
  cattle: Cattle,
) -> Int? {
  proved require marks_chains(ledger, is_chained)
  require is_chosen.size == ledger.loads.size and is_inside.size == ledger.loads.size
  claim every grazed: List<Int> {
    if result is some(limit) and is_history(ledger, grazed) {
      match cattle {
        :grazed => marked_total(is_chosen, grazed) <= limit
        :other => marked_total(is_chosen, head_counts(ledger.loads))
            - marked_total(is_chosen, grazed)
          <= limit
      }
    }
  }

  if not share_no_animal(ledger, is_chosen) { return none }
  fence = Fence {
    is_chosen,
    is_inside,
    is_gate: find_gates(ledger, is_chosen, is_inside),
    is_sender: ledger.senders(is_inside),
  }

  // So every history fits this fence, and what's left is to limit its gates and its herds.
  prove has_no_gap(ledger, fence)
  match cattle {
    :grazed => most_grazed(ledger, is_chained, fence)
    :other => most_others(ledger, fence)
  }
}

fn share_no_animal(ledger: Ledger, is_chosen: [Bool]) -> Bool {
  proved require is_chosen.size == ledger.loads.size
  claim if result { are_apart(ledger, is_chosen) }

  if is_chosen.find(true) == is_chosen.find_last_where(it => it) { return true }
  sends = ledger.senders(List.filled(ledger.loads.size, true))
  for i, load in ledger.loads {
    if is_chosen[i] and sends[load.to] { return false }
  }

  true
}

fn find_gates(ledger: Ledger, is_chosen: [Bool], is_inside: [Bool]) -> List<Bool> {
  proved require is_chosen.size == ledger.loads.size and is_inside.size == ledger.loads.size
  claim result.size == ledger.loads.size
  claim every i in 0..result.size {
    if is_chosen[i] { is_inside[i] or result[i] }
  }

  claim every i, load in ledger.loads {
    every j, next in ledger.loads {
      if is_inside[j] and can_feed(ledger, load, next) { is_inside[i] or result[i] }
    }
  }

  exits = exit_days(ledger, is_inside)
  List.filled_by(ledger.loads.size, i => {
    load = ledger.loads[i]
    not is_inside[i]
      and (is_chosen[i]
        or exits.get(load.to) is some(days)
          and can_leave(ledger.sites[load.to].stay, load.day, days))
  })
}

// For each site, the days on which the marked loads left it, in order.
fn exit_days(ledger: Ledger, marks: [Bool]) -> Map<Size, List<Day>> {
  proved require marks.size == ledger.loads.size
  claim every _, days in result { is_in_order(days) }
  claim every i, load in ledger.loads {
    if marks[i] { result.get(load.from) is some(days) and days.has(load.day) }
  }

  var exits = Map<Size, List<Day>>()
  for at, load in ledger.loads {
    invariant every _, days in exits {
      is_in_order(days) and every day in days { at > 0 and day <= ledger.loads[at - 1].day }
    }

    if marks[at] { exits.get_or_insert(load.from, []).push(load.day) }
  }

  exits
}

// If an arrival can leave on any of these days, it can on the first that isn't too soon.
fn can_leave(stay: Stay, arrived: Day, days: [Day]) -> Bool {
  proved require is_in_order(days)
  claim result == (any day in days { keeps_stay(stay, arrived, day) })

  first = days.partition_point(day => day < arrived + (stay.shortest else 0))
  first < days.size and stay.timing(arrived, days[first]) == :in_time
}

spec fn is_in_order(days: [Int]) -> Bool {
  every later in 0..days.size {
    every earlier in 0..later { days[earlier] <= days[later] }
  }
}

fn most_grazed(ledger: Ledger, is_chained: [Bool], fence: Fence) -> Int? {
  proved require marks_chains(ledger, is_chained) and has_no_gap(ledger, fence)
  claim result is none or is_all_forest(ledger, fence.is_inside)
  claim every grazed: List<Int> {
    if result is some(limit) and is_history(ledger, grazed) {
      marked_total(fence.is_gate, grazed) <= limit
    }
  }

  var total = 0
  for i, load in ledger.loads {
    invariant every grazed: List<Int> {
      if is_history(ledger, grazed) { marked_total(fence.is_gate, grazed[..i]) <= total }
    }

    if fence.is_inside[i] and ledger.may_be_after_clearing(load.from, load.day) { return none }
    if fence.is_gate[i] and is_chained[i] { total += load.head }
  }

  total
}

fn most_others(ledger: Ledger, fence: Fence) -> Int? {
  proved require has_no_gap(ledger, fence)
  spec heads = head_counts(ledger.loads)
  claim result is none or are_counted(ledger, fence.is_sender)
  claim every grazed: List<Int> {
    if result is some(limit) and is_history(ledger, grazed) {
      marked_total(fence.is_sender, herd_counts(ledger))
          + marked_total(fence.is_gate, heads)
          - marked_total(fence.is_gate, grazed)
        <= limit
    }
  }

  var raised = 0, brought = 0
  for i, site in ledger.sites {
    invariant raised == marked_total(fence.is_sender, herd_counts(ledger)[..i])

    if fence.is_sender[i] { raised += try site.own_herd }
  }

  for i, load in ledger.loads {
    invariant every grazed: List<Int> {
      if is_history(ledger, grazed) {
        marked_total(fence.is_gate, heads[..i]) - marked_total(fence.is_gate, grazed[..i])
          <= brought
      }
    }

    if fence.is_gate[i] and not ledger.is_after_clearing(load.from, load.day) {
      brought += load.head
    }
  }

  raised + brought
}
