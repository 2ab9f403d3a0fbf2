// The records that are open, and what follows from them.
import ./bounds { Bounds }
import ./buyers { rank_buyers }
import ./changes { Change, changed }
import ./ledger { Ledger }
import ./sample { sample_records }
import ./tracer { Tracer }

pub var records = sample_records()

pub live ledger = Ledger(@records)
pub live tracer = Tracer(@ledger)
pub live buyers = rank_buyers(@tracer)
pub live load_bounds = List.filled_by(@ledger.loads.size, i => @tracer.find(:load(i)).bounds)

pub fn name_of(site: Size) -> Text { @ledger.sites[site].name }

pub fn bounds_of(id: Str) -> Bounds? {
  @ledger.loads.find_where(load => load.id == id).map(position => @load_bounds[position])
}

pub fn apply(change: Change) { @records = changed(@records, change) }
