import ../buyers { Buyer }
import ../workspace
import ./marks { LinkBadge, RangeBar }

pub view BuyerCards() {
  <div class="buyers" role="group" aria-label="Buyers">
    for buyer in workspace.buyers { <BuyerCard buyer={buyer}/> }
  </div>
}

view BuyerCard(buyer: Buyer) {
  <button class="plain buyer">
    <span class="heading">
      <span class="name">{buyer.name}</span><LinkBadge bounds={buyer.total}/>
    </span>
    <span class="total">
      <strong>{buyer.total.span()}</strong>" of {buyer.total.head.with_commas()} head"
    </span>
    <RangeBar bounds={buyer.total}/>
    <small class="routes">
      "{buyer.direct.span()} direct · {buyer.indirect.span()} through other ranches"
    </small>
  </button>
}
