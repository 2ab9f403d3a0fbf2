// Puts a finding into words.
import ./bounds { Bounds }
import ./calendar { day_text }
import ./ledger { Ledger, Load }
import ./supply { Origin }
import ./tracer { Finding, Tracer }

pub data Reason { key question: Text, answer: Text }

pub fn verdict(bounds: Bounds) -> Text {
  (least, most) = (bounds.least.with_commas(), bounds.most.with_commas())
  these = "of these {bounds.head.with_commas()} head"
  match bounds.link() {
    :unlinked => "The records link none {these} to cleared land."
    :possible => "Up to {most} {these} could have grazed on cleared land, but perhaps none did."
    :certain if least == most => "Exactly {most} {these} grazed on cleared land."
    :certain => "At least {least} {these} grazed on cleared land, and up to {most} could have."
  }
}

pub fn load_reasons(tracer: Tracer, position: Size, finding: Finding) -> List<Reason> {
  load = tracer.ledger.loads[position]
  var reasons = List<Reason>()
  if clearing_reason(tracer.ledger, load) is some(reason) { reasons.push(reason) }
  if not tracer.ledger.is_after_clearing(load.from, load.day) {
    reasons.append(count_reasons(tracer.ledger, finding, tracer.is_chained[position]))
  }

  reasons
}

pub fn buyer_reasons(tracer: Tracer, buyer: Size, finding: Finding) -> List<Reason> {
  count_reasons(
    tracer.ledger,
    finding,
    tracer.ledger.arrivals(buyer).any(i => tracer.is_chained[i]),
  )
}

fn clearing_reason(ledger: Ledger, load: Load) -> Reason? {
  ranch = ledger.sites[load.from]
  cleared_on = try ranch.cleared_on
  gap = (load.day - cleared_on).abs().with_noun("day", "days")
  timing = if load.day == cleared_on {
    "They left the same day, and the records don't say which came first."
  } else if load.day > cleared_on {
    "They left {gap} later."
  } else {
    "They had left {gap} earlier, so that doesn't count."
  }

  Reason {
    question: "Were they there after the clearing?",
    answer: "{ranch.name} was cleared on {day_text(cleared_on)}. {timing}",
  }
}

const no_chain = "No chain of shipments leads here from cleared land in date order."

const emptied = "The dates make a chain, but the head counts rule it out. "
  + "Every animal from cleared land had already been shipped elsewhere."

const round_trip = "Cattle went round between ranches within one day, in an unknown order. "
  + "So these bounds may be wider than they need to be."

fn count_reasons(ledger: Ledger, finding: Finding, has_chain: Bool) -> List<Reason> {
  if finding.bounds.most == 0 {
    return [Reason { question: "Why none?", answer: if has_chain { emptied } else { no_chain } }]
  }

  if not finding.is_explained() {
    return [Reason { question: "Why so wide?", answer: round_trip }]
  }

  [lower_reason(ledger, finding), upper_reason(ledger, finding)]
}

fn lower_reason(ledger: Ledger, finding: Finding) -> Reason {
  others = finding.others.head().with_commas()
  example = listed(finding.others.origins.map(origin => raised_at(ledger, origin)))
  if finding.bounds.least == 0 {
    answer = "All {others} could have stayed off cleared land: for example, {example}."
    return Reason { question: "Why perhaps none?", answer }
  }

  answer = if finding.others.origins.is_empty() {
    "No cattle that had stayed off cleared land were there to be shipped."
  } else {
    "No more than {others} could have stayed off cleared land: for example, {example}."
  }

  Reason { question: "Why at least {finding.bounds.least.with_commas()}?", answer }
}

fn raised_at(ledger: Ledger, origin: Origin) -> Text {
  ranch = ledger.sites[origin.site]
  caveat = if ranch.own_herd is none { " (whose herd size is unknown)" } else { "" }
  "{origin.head.with_commas()} raised at {ranch.name}{caveat}"
}

fn upper_reason(ledger: Ledger, finding: Finding) -> Reason {
  origins = finding.grazed.origins
  example = listed(origins.map(it => "{it.head.with_commas()} from {ledger.sites[it.site].name}"))
  Reason {
    question: "Why up to {finding.bounds.most.with_commas()}?",
    answer: "That many could have come from cleared land in time: for example, {example}.",
  }
}

const max_listed = 4

fn listed(items: [Text]) -> Text {
  if items.size > max_listed {
    return "{items[..max_listed - 1].join(", ")} and the rest elsewhere"
  }

  last = items.last() else return ""
  if items.size == 1 { last } else { "{items[..items.size - 1].join(", ")} and {last}" }
}
