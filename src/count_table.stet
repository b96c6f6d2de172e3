// A flat table that counts integer keys. It keeps its memory when it's reset, so one table serves
// many combinations of fields.
import bitset { BitSet }

// A slot that's addressed directly takes 4 bytes and a hashed one takes 12, so this many times as
// many direct slots fit in the same memory.
const direct_advantage = 3

// A slot is free while its count is 0, so a reset needn't clear the keys.
pub type CountTable { counts: List<u32> = [], keys: List<u64> = [], is_direct: Bool = true }

pub fn CountTable.new() -> CountTable { CountTable {} }

// Empties the table, and makes room for that many records, with keys below `key_limit`.
pub fn CountTable.reset(edit self, key_limit: Int, additions: u32) {
  require key_limit >= 0

  // A power of two that leaves over half of the slots free, so that a search soon reaches one.
  hashed_slots = 2 << Int(additions.bit_width())

  // Survey questions have few answers, so there's often room to give every key a slot of its own.
  @is_direct = key_limit <= direct_advantage * hashed_slots
  @counts.clear()
  @counts.grow_to(if @is_direct { key_limit } else { hashed_slots }, 0)
  if not @is_direct { @keys.grow_to(hashed_slots, 0) }
}

// Counts each record's key, and passes `added` the record and the key's slot. No other key has that
// slot until the next reset. This and `select` choose between two loops, so that the direct one
// stays short.
pub inline fn CountTable.add_each(
  edit self,
  records: BitSet,
  key_of: fn(Int) -> u64,
  added: fn(Int, Int),
) {
  edit counts = @counts[..]
  if @is_direct {
    each_record(records, record => {
      slot = Int(key_of(record))
      counts[slot] += 1
      added(record, slot)
    })
  } else {
    edit keys = @keys[..counts.size]
    each_record(records, record => {
      key = key_of(record)
      slot = find_slot(counts, keys, key)
      keys[slot] = key
      counts[slot] += 1
      added(record, slot)
    })
  }
}

// Returns the records whose key has a count that `is_wanted` accepts.
pub inline fn CountTable.select(
  self,
  records: BitSet,
  key_of: fn(Int) -> u64,
  is_wanted: fn(u32) -> Bool,
) -> BitSet {
  counts = @counts[..]
  if @is_direct {
    return filter(records, record => is_wanted(counts[key_of(record)]))
  }

  keys = @keys[..counts.size]
  filter(records, record => is_wanted(counts[find_slot(counts, keys, key_of(record))]))
}

// Says whether any key that was added has a count below the limit.
pub fn CountTable.has_count_below(self, limit: Int) -> Bool {
  @counts.any(count => (count > 0) & (count < limit))
}

// Every slot's number is below this.
pub fn CountTable.slot_limit(self) -> Size { @counts.size }

// Returns the slot that holds the key, or else the free one where it belongs.
inline fn find_slot(counts: [u32], keys: [u64], key: u64) -> Int {
  mask = counts.size - 1
  var slot = Int(hash(key) & u64(mask))
  while counts[slot] != 0 and keys[slot] != key { slot = (slot + 1) & mask }
  slot
}

// Folds the two halves of a product together, so that the low bits depend on all of the key. The
// factor is 2^64 over the golden ratio.
inline fn hash(key: u64) -> u64 {
  factor = u64(0x9e37_79b9_7f4a_7c15)
  (key *% factor) ^ key.mul_high(factor)
}

inline fn each_record(records: BitSet, visit: fn(Int)) {
  for at, word in records.key() { each_bit(word, bit => visit(64 * at + bit)) }
}

// Builds each word without a branch, since it's hard to predict which records are kept.
inline fn filter(records: BitSet, keep: fn(Int) -> Bool) -> BitSet {
  var words = copy records.key()
  for at, edit word in words {
    var kept: u64 = 0
    each_bit(word, bit => { kept |= u64(keep(64 * at + bit)) << bit })
    word = kept
  }

  BitSet.of_words(words)
}

inline fn each_bit(word: u64, visit: fn(Int)) {
  var remaining = word
  while remaining != 0 {
    visit(remaining.trailing_zeros())
    remaining &= remaining - 1
  }
}
