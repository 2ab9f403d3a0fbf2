import icons { Icon }
import ../calendar { day_text }
import ../explorer
import ../trail { Trail }
import ../workspace { name_of }
import ./buyer_cards { BuyerCards }
import ./chart { Chart }
import ./editor { edit_place, edit_shipment }
import ./finding_panel { FindingPanel }

pub view Trace(trail: Trail) {
  <section class="stack ranking">
    <h2 class="eyebrow">"How many of each buyer's cattle grazed on cleared land?"</h2>
    <BuyerCards chosen={trail.buyer}/>
  </section>
  if workspace.ledger.arrivals(trail.buyer).is_empty() {
    <div class="surface empty">
      <p>"No shipment to {name_of(trail.buyer)} is recorded yet."</p>
      <div class="row">
        <button on.click={edit_place(none)}>"Add a ranch"</button>
        <button on.click={edit_shipment(none)}>"Add a shipment"</button>
      </div>
    </div>
    return
  }

  <div class="trace">
    <section class="surface" aria-label="Timeline">
      <Hops trail={trail}/>
      <Chart trail={trail} steps={explorer.steps}/>
    </section>
    <FindingPanel trail={trail} steps={explorer.steps}/>
  </div>
}

view Hops(trail: Trail) {
  <ol class="hops" aria-label="Your trail">
    <Hop trail={trail.first_hops(0)} is_current={trail.loads.is_empty()}/>
    for count in 1..=trail.loads.size {
      <Hop trail={trail.first_hops(count)} is_current={count == trail.loads.size}/>
    }

    if trail.loads.is_empty() {
      <li class="muted">
        <Icon name={icons.arrow_left}/>"Choose a shipment to step back along it."
      </li>
    }
  </ol>
}

view Hop(trail: Trail, is_current: Bool) {
  <li>
    if not trail.loads.is_empty() { <Icon name={icons.arrow_left}/> }
    <button class="plain hop" aria-current={is_current} on.click={explorer.show(trail)}>
      <strong>{name_of(trail.here())}</strong>
      <small>{arrival_dates(trail)}</small>
    </button>
  </li>
}

fn arrival_dates(trail: Trail) -> Text {
  left = trail.deadline() else return "all dates"
  stay = workspace.ledger.sites[trail.here()].stay
  last = day_text(stay.last_arrival(left))
  stay.first_arrival(left).map(first => "{day_text(first)} to {last}") else "up to {last}"
}
