// The cells on which homes can stand.

import ./frame { Index }
import ./true_weight { TrueWeight }

// A suitable cell.
pub data Site { row: Index, column: Index, weight: TrueWeight }
