// What each buyer took in, with the most surely linked first.
import ./bounds { Bounds }
import ./tracer { Tracer }

pub data Buyer { key site: Size, name: Text, total: Bounds, direct: Bounds, indirect: Bounds }

pub fn rank_buyers(tracer: Tracer) -> List<Buyer> {
  var buyers = List<Buyer>()
  for site, place in tracer.ledger.sites {
    if place.kind != :plant { continue }
    buyers.push(Buyer {
      site,
      name: place.name,
      total: tracer.find(:deliveries(site)).bounds,
      direct: tracer.find(:direct(site)).bounds,
      indirect: tracer.find(:indirect(site)).bounds,
    })
  }

  buyers.sorted_by(buyer => (-buyer.total.least, -buyer.total.most))
}
