// Cattle have either grazed on cleared land or not. An upper bound limits the grazed ones, and a
// lower bound comes from a limit on the others.
pub type Cattle = grazed | other
