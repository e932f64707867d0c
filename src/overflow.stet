// Amounts and times are added up in 128 bits, which no real input can fill.

// Reaching this takes over 2^58 deposits, jobs or chosen steps, all as large as they can be.
// TimePile.add also calls it if its tree's rank would overflow an Int, which takes more deposits
// still. With no price for delay, it can't be reached at all.
pub fn sum_is_too_large() -> never { panic("a sum needs more than 128 bits") }
