// The source of all the randomness. Changing anything here changes every field that users have.

// Scrambles a number, so that each bit of it affects every bit of the result. This is the last
// step of SplitMix64.
pub inline fn mix(bits: u64) -> u64 {
  once = (bits ^ (bits >> 30)) *% 0xbf58_476d_1ce4_e5b9
  twice = (once ^ (once >> 27)) *% 0x94d0_49bb_1331_11eb
  twice ^ (twice >> 31)
}

// What a key is derived for. Keys for different purposes are unrelated, even if their numbers
// match.
pub type Purpose = seed | lattice | offset | direction | variant | octave | warp

// Returns a key that's unrelated to `key`, and to those for any other purpose or number.
pub fn derive(key: u64, purpose: Purpose, number: Int) -> u64 {
  mix(mix(key +% u64(Int(purpose) + 1) *% 0x9e37_79b9_7f4a_7c15) +% u64.wrap(number))
}

// Turns a hash into a number from 0 up to 1.
pub fn to_fraction(hash: u64) -> F64 { F64(hash >> 11) / F64(1 << 53) }
