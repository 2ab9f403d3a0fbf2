// The records that are open, and what follows from them.
import ./buyers { rank_buyers }
import ./ledger { Ledger }
import ./sample { sample_records }
import ./tracer { Tracer }

pub live records = sample_records()
pub live ledger = Ledger(@records)
pub live tracer = Tracer(@ledger)
pub live buyers = rank_buyers(@tracer)
