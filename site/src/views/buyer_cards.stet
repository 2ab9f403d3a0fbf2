import ../buyers { Buyer }
import ../explorer
import ../trail { Trail }
import ../workspace
import ./marks { LinkBadge, RangeBar }
import ../bounds { Bounds }

pub view BuyerCards(chosen: Size) {
  <div class="buyers" role="group" aria-label="Buyers">
    for buyer in workspace.buyers {
      <BuyerCard buyer={buyer} is_chosen={buyer.site == chosen}/>
    }
  </div>
}

view BuyerCard(buyer: Buyer, is_chosen: Bool) {
  <button class="plain buyer" aria-pressed={is_chosen} on.click={explorer.show(Trail(buyer.site))}>
    <span class="heading">
      <span class="name">{buyer.name}</span><LinkBadge link={buyer.total.link()}/>
    </span>
    <span class="total">
      <strong>{buyer.total.span()}</strong>" of {buyer.total.head.with_commas()} head"
    </span>
    <RangeBar bounds={buyer.total}/>
    <small class="routes">
      <Route name="Direct" bounds={buyer.direct}/>" "
      <Route name="Indirect" bounds={buyer.indirect}/>" "
      if buyer.either.head > 0 { <Route name="Direct or indirect" bounds={buyer.either}/> }
    </small>
  </button>
}

// Each route has its own label, so that a certain direct link doesn't lend certainty to the rest.
view Route(name: Str, bounds: Bounds) {
  link = bounds.link()

  <span class="route is-{link.name}">
    if link == :unlinked { "{name}: none" } else { "{name}: {link.name}, {bounds.span()}" }
  </span>
}
