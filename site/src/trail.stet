// The path that a researcher has taken backward from a buyer.
import ./calendar { Day }
import ./chains { can_feed, feeds }
import ./ledger { Ledger, Load }

// The first load is the one that reached the buyer, and each of the rest is one hop further back.
pub type Trail { pub readonly buyer: Size, pub readonly loads: List<Load> }
  claim if @loads.size > 0 { @loads[0].to == @buyer }
  claim every i in 1..@loads.size { @loads[i].to == @loads[i - 1].from }
  claim every further in 0..@loads.size {
    every nearer in 0..further { @loads[further].day <= @loads[nearer].day }
  }

pub fn Trail.new(buyer: Size) -> Trail { Trail { buyer, loads: [] } }

// The site that the trail has got back to.
pub fn Trail.here(self) -> Size { @loads.last()?.from else @buyer }

// The last day that could matter here. At the buyer, every day does.
pub fn Trail.deadline(self) -> Day? { @loads.last()?.day }

pub fn Trail.can_follow(self, ledger: Ledger, load: Load) -> Bool {
  last = @loads.last() else return load.to == @buyer
  feeds(ledger, load, last) and not @loads.has(load)
}

pub fn Trail.follow(edit self, ledger: Ledger, load: Load) -> Bool {
  spec is_in_time = if (old @loads).last() is some(last) { can_feed(ledger, load, last) }
  claim result == (load.to == old @here() and is_in_time and not old @loads.has(load))
  claim if result { @loads == old @loads + [load] } else { identical(self, old self) }

  // A hop never widens the dates that could matter.
  claim if old @deadline() is some(before) { @deadline() is some(after) and after <= before }

  if not @can_follow(ledger, load) { return false }
  @loads.push(load)
  true
}

pub fn Trail.first_hops(self, count: Size) -> Trail {
  Trail { buyer: @buyer, loads: @loads[..min(count, @loads.size)] }
}
