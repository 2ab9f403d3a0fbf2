// The loads along which a trail can go back next, with the most surely linked first.
import ./bounds { Bounds }
import ./tracer { Tracer, are_bounds_of }
import ./trail { Trail }

pub data Step { key position: Size, bounds: Bounds }

pub fn rank_steps(tracer: Tracer, trail: Trail) -> List<Step> {
  spec ledger = tracer.ledger

  // Each load that can be followed is listed once, with its own bounds.
  claim every i, load in ledger.loads {
    result.count(step => step.position == i) == (if trail.can_follow(ledger, load) { 1 } else { 0 })
  }

  claim every step in result {
    step.position < ledger.loads.size and are_bounds_of(ledger, :load(step.position), step.bounds)
  }

  // The loads' positions are in date order.
  claim every i in 1..result.size {
    (above, below) = (result[i - 1], result[i])
    (above.bounds.least, above.bounds.most, below.position)
      >= (below.bounds.least, below.bounds.most, above.position)
  }

  var steps = List<Step>()
  for position, load in tracer.ledger.loads {
    invariant every i, other in ledger.loads {
      steps.count(step => step.position == i)
        == (if i < position and trail.can_follow(ledger, other) { 1 } else { 0 })
    }

    if trail.can_follow(tracer.ledger, load) {
      steps.push(Step { position, bounds: tracer.find(:load(position)).bounds })
    }
  }

  steps.sorted_by(step => (-step.bounds.least, -step.bounds.most, step.position))
}
