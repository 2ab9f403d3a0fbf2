// Puts a finding into words.
import ./bounds { Bounds }
import ./cattle { Cattle }
import ./examples { find_example }
import ./flows { Origin }
import ./ledger { Ledger, Load }
import ./tracer { Finding, Tracer }

pub data Reason { key question: Text, answer: Text }

pub fn verdict(bounds: Bounds) -> Text {
  (least, most) = (bounds.least.with_commas(), bounds.most.with_commas())
  these = "of these {bounds.head.with_commas()} head"
  match bounds.link() {
    :unlinked => "The records link none {these} to cleared land."
    :possible => "Up to {most} {these} could have grazed on cleared land, but perhaps none did."
    :certain if least == most => "Exactly {most} {these} grazed on cleared land."
    :certain => "At least {least} {these} grazed on cleared land, and up to {most} could have."
  }
}

pub fn load_reasons(tracer: Tracer, position: Size, finding: Finding) -> List<Reason> {
  load = tracer.ledger.loads[position]
  var reasons = List<Reason>()
  if clearing_reason(tracer.ledger, load) is some(reason) { reasons.push(reason) }
  if not tracer.ledger.is_after_clearing(load.from, load.day) {
    reasons.append(count_reasons(tracer, [position], finding))
  }

  reasons
}

pub fn buyer_reasons(tracer: Tracer, buyer: Size, finding: Finding) -> List<Reason> {
  count_reasons(tracer, tracer.ledger.arrivals(buyer), finding)
}

fn clearing_reason(ledger: Ledger, load: Load) -> Reason? {
  ranch = ledger.sites[load.from]
  period = try ranch.cleared_on
  days = (load.day - period.first).abs().with_noun("day", "days")
  (preposition, unit, gap): (Str, Str, Text) = match period.given {
    :day(_) => ("on", "day", "{days} ")
    :month(_) => ("in", "month", "")
    :year(_) => ("in", "year", "")
  }

  timing = if load.day > period.last {
    "They left {gap}later."
  } else if load.day < period.first {
    "They had left {gap}earlier, so that doesn't count."
  } else {
    "They left the same {unit}, and the records don't say which came first."
  }

  Reason {
    question: "Were they there after the clearing?",
    answer: "{ranch.name} was cleared {preposition} {period.given.label()}. {timing}",
  }
}

const no_chain = "No chain of shipments leads here from cleared land in date order."

const emptied = "The dates make a chain, but the head counts rule it out. "
  + "Every animal from cleared land had already been shipped elsewhere."

const no_chain_in_stays =
  "No chain of shipments leads here from cleared land in date order and within the stays."

const emptied_in_stays = "The dates make a chain, but the head counts rule it out. "
  + "Every animal from cleared land had already been shipped elsewhere, or couldn't keep a stay."

const no_example = "No example was found that also fills every other truck, so this bound may be wider than it needs to be."

const round_trip = "Cattle went round between ranches within one day, in an unknown order. "
  + "So these bounds may be wider than they need to be."

fn count_reasons(tracer: Tracer, positions: [Size], finding: Finding) -> List<Reason> {
  if finding.bounds.most == 0 {
    has_chain = positions.any(i => tracer.is_chained[i])
    return [
      Reason { question: "Why none?", answer: why_none(has_chain, tracer.ledger.has_stays()) },
    ]
  }

  if positions.any(i => tracer.is_after_round_trip[i]) { return round_trip_reasons(finding.bounds) }

  [lower_reason(tracer.ledger, finding), upper_reason(tracer.ledger, finding)]
}

table why_none(has_chain: Bool, has_stays: Bool) -> Str {
  false | false => no_chain
  false | true  => no_chain_in_stays
  true  | false => emptied
  true  | true  => emptied_in_stays
}

// The search lets each load of a circle feed the next, though one of them had to go first. So its
// examples may be impossible, and only the bounds can be relied on.
fn round_trip_reasons(bounds: Bounds) -> List<Reason> {
  var reasons = List<Reason>()
  if bounds.least > 0 { reasons.push(certain_reason(bounds, "")) }
  if bounds.least < bounds.most {
    reasons.push(Reason { question: "Why so wide?", answer: round_trip })
  }

  reasons
}

// With stays, a bound may be wider than any example that's found.
fn origins_of(ledger: Ledger, finding: Finding, cattle: Cattle) -> List<Origin>? {
  example = find_example(ledger, finding, cattle)
  if example is none and not ledger.has_stays() {
    panic("without stays or a round trip, the search finds both bounds")
  }

  example?.origins
}

fn lower_reason(ledger: Ledger, finding: Finding) -> Reason {
  origins = origins_of(ledger, finding, :other)
  example = origins.map(all => ": for example, {listed(all.map(it => raised_at(ledger, it)))}")
  if finding.bounds.least > 0 { return certain_reason(finding.bounds, example else "") }
  head = finding.bounds.head.with_commas()
  Reason {
    question: "Why perhaps none?",
    answer: match example {
      some(text) => "All {head} could have stayed off cleared land{text}."
      none => "The stays and the trucks leave room for all {head} to have kept off cleared land. {no_example}"
    },
  }
}

fn certain_reason(bounds: Bounds, example: Str) -> Reason {
  others = bounds.head - bounds.least
  answer: Text = if others == 0 {
    "No cattle that had stayed off cleared land were there to be shipped."
  } else {
    "No more than {others.with_commas()} could have stayed off cleared land{example}."
  }

  Reason { question: "Why at least {bounds.least.with_commas()}?", answer }
}

fn raised_at(ledger: Ledger, origin: Origin) -> Text {
  ranch = ledger.sites[origin.site]
  caveat = if ranch.own_herd is none { " (whose herd size is unknown)" } else { "" }
  "{origin.head.with_commas()} raised at {ranch.name}{caveat}"
}

fn upper_reason(ledger: Ledger, finding: Finding) -> Reason {
  question: Text = "Why up to {finding.bounds.most.with_commas()}?"
  origins = origins_of(ledger, finding, :grazed) else return Reason {
    question,
    answer: "The stays and the head counts allow no more. {no_example}",
  }

  example = listed(origins.map(it => "{it.head.with_commas()} from {ledger.sites[it.site].name}"))
  Reason {
    question,
    answer: "That many could have come from cleared land in time: for example, {example}.",
  }
}

const max_listed = 4

fn listed(items: [Text]) -> Text {
  if items.size > max_listed {
    return "{items[..max_listed - 1].join(", ")} and the rest elsewhere"
  }

  last = items.last() else return ""
  if items.size == 1 { last } else { "{items[..items.size - 1].join(", ")} and {last}" }
}
