// A flat table that counts integer keys. It keeps its memory when it's reset, so one table serves
// many combinations of fields.

// A slot that's addressed directly takes 4 bytes and a hashed one takes 12, so this many times as
// many direct slots fit in the same memory.
const direct_advantage = 3

// A slot is free while its count is 0, so a reset needn't clear the keys.
pub type CountTable { counts: List<u32> = [], keys: List<u64> = [], is_direct: Bool = true }

pub fn CountTable.new() -> CountTable { CountTable {} }

// Empties the table, and makes room for that many calls of `add`, with keys below `key_limit`.
pub fn CountTable.reset(edit self, key_limit: Int, additions: u32) {
  require key_limit >= 0

  // A power of two that leaves over half of the slots free, so that a search soon reaches one.
  hashed_slots = 2 << Int(additions.bit_width())

  // Survey questions have few answers, so there's often room to give every key a slot of its own.
  @is_direct = key_limit <= direct_advantage * hashed_slots
  @counts.clear()
  @counts.grow_to(if @is_direct { key_limit } else { hashed_slots }, 0)
  if not @is_direct { @keys.grow_to(hashed_slots, 0) }
}

// Counts the key once more. Returns its slot, which no other key has until the next reset.
pub inline fn CountTable.add(edit self, key: u64) -> ignorable Int {
  slot = @find_slot(key)
  if not @is_direct { @keys[slot] = key }
  @counts[slot] += 1
  slot
}

pub inline fn CountTable.count(self, key: u64) -> u32 { @counts[@find_slot(key)] }

// Says whether any key that was added has a count below the limit.
pub fn CountTable.has_count_below(self, limit: Int) -> Bool {
  @counts.any(count => 0 < count < limit)
}

// Every slot's number is below this.
pub fn CountTable.slot_limit(self) -> Size { @counts.size }

// Returns the slot that holds the key, or else the free one where it belongs.
inline fn CountTable.find_slot(self, key: u64) -> Int {
  if @is_direct { return Int(key) }

  mask = @counts.size - 1
  var slot = Int(hash(key) & u64(mask))
  while @counts[slot] != 0 and @keys[slot] != key { slot = (slot + 1) & mask }
  slot
}

// Folds the two halves of a product together, so that the low bits depend on all of the key. The
// factor is 2^64 over the golden ratio.
inline fn hash(key: u64) -> u64 {
  factor = u64(0x9e37_79b9_7f4a_7c15)
  (key *% factor) ^ key.mul_high(factor)
}
