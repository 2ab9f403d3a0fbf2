// What each buyer took in, with the most surely linked first.
import ./bounds { Bounds }
import ./tracer { Tracer, are_bounds_of }

pub data Buyer {
  key site: Size,
  name: Text,
  total: Bounds,
  direct: Bounds,
  indirect: Bounds,
  either: Bounds,
}

pub fn rank_buyers(tracer: Tracer) -> List<Buyer> {
  spec ledger = tracer.ledger

  // Each plant has one card, and no ranch has any.
  claim every site, place in ledger.sites {
    result.count(buyer => buyer.site == site) == (if place.kind == :plant { 1 } else { 0 })
  }

  // No buyer is given another's figures, and no figure has another's label.
  claim every buyer in result {
    ledger.sites.get(buyer.site)?.name == buyer.name
      and are_bounds_of(ledger, :deliveries(buyer.site), buyer.total)
      and are_bounds_of(ledger, :direct(buyer.site), buyer.direct)
      and are_bounds_of(ledger, :indirect(buyer.site), buyer.indirect)
      and are_bounds_of(ledger, :either(buyer.site), buyer.either)
  }

  // A buyer is only said to be certainly linked by a route if some delivery surely came by it.
  claim every buyer in result {
    buyer.direct.link() != :certain or any load in ledger.loads {
      load.to == buyer.site
        and ledger.sites[load.from].cleared_on is some(period)
        and period.last < load.day
    }
  }

  claim every buyer in result {
    buyer.indirect.link() != :certain or any load in ledger.loads {
      load.to == buyer.site
        and (if ledger.sites[load.from].cleared_on is some(period) { load.day < period.first })
    }
  }

  claim every i in 1..result.size {
    (above, below) = (result[i - 1].total, result[i].total)
    above.least > below.least or above.least == below.least and above.most >= below.most
  }

  var buyers = List<Buyer>()
  for site, place in tracer.ledger.sites {
    invariant every i, other in ledger.sites {
      buyers.count(buyer => buyer.site == i)
        == (if i < site and other.kind == :plant { 1 } else { 0 })
    }

    if place.kind != :plant { continue }
    buyers.push(Buyer {
      site,
      name: place.name,
      total: tracer.find(:deliveries(site)).bounds,
      direct: tracer.find(:direct(site)).bounds,
      indirect: tracer.find(:indirect(site)).bounds,
      either: tracer.find(:either(site)).bounds,
    })
  }

  buyers.sorted_by(buyer => (-buyer.total.least, -buyer.total.most))
}
