// What's known about the end of the trail, and where it can go next.
import ../bounds { Bounds }
import ../calendar { day_text }
import ../explorer
import ../ledger { Load }
import ../reasons { Reason, buyer_reasons, load_reasons, verdict }
import ../steps { Step }
import ../trail { Trail }
import ../workspace { name_of }
import ./editor { edit_place, edit_shipment }
import ./marks { AnimalMarks, LinkBadge, RangeBar }

pub view FindingPanel(trail: Trail, steps: [Step]) {
  <aside class="surface finding" aria-label="Finding" tabindex="-1">
    if trail.loads.last() is some(load) and workspace.ledger.loads.find(load) is some(position) {
      finding = workspace.tracer.find(:load(position))
      <Summary
        label="{load.id} · {day_text(load.day)}"
        title="{name_of(load.from)} → {name_of(load.to)}"
        bounds={finding.bounds}
      />
      <Steps trail={trail} steps={steps}/>
      <Reasons reasons={load_reasons(workspace.tracer, position, finding)}/>
      <WhatIf load={load}/>
    } else {
      finding = workspace.tracer.find(:deliveries(trail.buyer))
      <Summary label="All deliveries" title={name_of(trail.buyer)} bounds={finding.bounds}/>
      <Steps trail={trail} steps={steps}/>
      <Reasons reasons={buyer_reasons(workspace.tracer, trail.buyer, finding)}/>
    }
  </aside>
}

view Summary(label: Str, title: Str, bounds: Bounds) {
  <section class="summary">
    <header><span class="eyebrow">{label}</span><LinkBadge link={bounds.link()}/></header>
    <h2>{title}</h2>
    <p class="verdict">{verdict(bounds)}</p>
    <AnimalMarks bounds={bounds}/>
  </section>
}

view Steps(trail: Trail, steps: [Step]) {
  <section>
    <h3 class="eyebrow">"Step back: who supplied {name_of(trail.here())}?"</h3>
    if not steps.is_empty() {
      <small class="muted step-count">
        if trail.loads.is_empty() {
          {steps.size.with_noun("delivery", "deliveries")}
        } else {
          {steps.size.with_noun("arrival", "arrivals")}
        }
        if steps.size > 1 { ", the most surely linked first" }
      </small>
    }
    <div class="steps" key={trail}>
      for step in steps row_height 64 { <StepButton step={step}/> }
    </div>
    if steps.is_empty() {
      has_start = workspace.ledger.sites[trail.here()].stay.longest is not none
      <p class="muted">
        "The trail ends here. No other shipment "
        if has_start { "arrived on those dates." } else { "had arrived by then." }
      </p>
    }

    if trail.loads.is_empty() and steps.count(it => workspace.tracer.is_chained[it.position]) > 1 {
      <small class="muted">
        "The total can be tighter than the sum of these, since an animal is only delivered once."
      </small>
    }

    if trail.loads.last() is some(last) { <OtherTraffic last={last}/> }
  </section>
}

// These can't be stepped along, but they show why the bounds aren't higher.
view OtherTraffic(last: Load) {
  stay = workspace.ledger.sites[last.from].stay

  <div class="other-traffic muted">
    for load in workspace.ledger.loads key load.id {
      if load.from == last.from and load.day < last.day {
        <small class="gone">
          "Already gone: {load.head.with_commas()} to {name_of(load.to)}, {day_text(load.day)}"
        </small>
      } else if load.to == last.from {
        arrival = "{load.head.with_commas()} from {name_of(load.from)}, {day_text(load.day)}"
        match stay.timing(load.day, last.day) {
          :too_early => <small class="too-early">"Too early: {arrival}"</small>
          :too_late => <small class="too-late">"Too late: {arrival}"</small>
          :in_time => {}
        }
      }
    }
  </div>
}

view StepButton(step: Step) {
  Step { position, bounds } = step
  load = workspace.ledger.loads[position]

  <button class="plain step" on.click={explorer.go_to(position)}>
    <span><strong>{name_of(load.from)}</strong><small>" {day_text(load.day)}"</small></span>
    <LinkBadge link={bounds.link()}/>
    <RangeBar bounds={bounds}/>
    <small class="count">{bounds.share()}</small>
  </button>
}

view Reasons(reasons: [Reason]) {
  <section>
    for reason in reasons {
      <div><h3 class="eyebrow">{reason.question}</h3><p class="reason">{reason.answer}</p></div>
    }
  </section>
}

view WhatIf(load: Load) {
  <section>
    <h3 class="eyebrow">"What if the records were different?"</h3>
    <div class="row">
      <button class="small" on.click={edit_place(name_of(load.from))}>"Edit the ranch"</button>
      <button class="small" on.click={edit_shipment(load.id)}>"Edit the shipment"</button>
    </div>
  </section>
}
