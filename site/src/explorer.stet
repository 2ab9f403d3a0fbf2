// Where the researcher has got to. It's kept by names, since an edit changes positions.
import ./steps { rank_steps }
import ./trail { Trail }
import ./upstream { retrace, route_to }
import ./workspace

var buyer_name = ""
var followed_ids = List<Text>()

live buyer =
  workspace.buyers.first_where(it => it.name == @buyer_name) else workspace.buyers.first()

// There's no trail if the records have no plant.
pub live trail = @buyer.map(it => retrace(workspace.ledger, it.site, @followed_ids))

// The buyer's own list is often the longest, so it's kept while she steps back.
live deliveries = @buyer.map(it => rank_steps(workspace.tracer, Trail(it.site))) else []

pub live steps = if @trail is some(route) and not route.loads.is_empty() {
  rank_steps(workspace.tracer, route)
} else {
  @deliveries
}

pub fn show(route: Trail) {
  @buyer_name = workspace.ledger.sites[route.buyer].name
  @followed_ids = route.loads.map(load => load.id)
}

pub fn go_to(position: Size) {
  if @trail is some(current) and route_to(workspace.ledger, current, position) is some(route) {
    show(route)
  }
}
