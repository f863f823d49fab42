// The steps that the program's quick hashes are made of. The clustering goes by such hashes, so a
// change here can change the trees of large fleets.

// 2^64 divided by the golden ratio. It's odd, and its multiples are spread as evenly as can be, so
// numbers that are close together end up far apart.
pub const golden_step: u64 = 0x9e37_79b9_7f4a_7c15

// Folds the two halves of the full product together, so that high bits affect low ones too.
pub inline fn mix(a: u64, b: u64) -> u64 { (a *% b) ^ a.mul_high(b) }

pub inline fn scramble(number: u64) -> u64 { mix(number, golden_step) }
