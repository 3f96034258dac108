// A place in the kiln.
import ./units { Offset }

// Its temperature is always the kiln's plus `offset`.
pub data Shelf { name: Text, offset: Offset }

pub const at_thermocouple = Shelf { name: "", offset: 0 }
