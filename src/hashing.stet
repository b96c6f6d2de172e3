// The hash function of the program's own tables.

// Folds the two halves of a product together, so that the low bits depend on all of the key. The
// factor is 2^64 over the golden ratio.
pub inline fn hash(key: u64) -> u64 {
  factor = u64(0x9e37_79b9_7f4a_7c15)
  (key *% factor) ^ key.mul_high(factor)
}
