// A place in the kiln.
import ./units { Offset }
import ./witness { Witness }

// Its temperature is always the kiln's plus `offset`.
pub data Shelf { name: Text, offset: Offset, witness: Witness? = none }

pub const at_thermocouple = Shelf { name: "", offset: 0 }
