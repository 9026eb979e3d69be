// Numbers the outcomes of each kind of request from 0.

import big { Integer, Nat }

pub data Request { low: Int, high: Int }

pub fn Request.outcomes(self) -> Nat { Integer.from_i128(i128(@high) - @low + 1).magnitude }
