// A flat table that counts pairs of codes, each packed into one integer key. It keeps its memory
// when it's reset, so one table serves many combinations of fields.
import ./codes { Code, blank }
import ./counters { Counters }
import ./hashing { hash }
import ./marks { block_size }

// A direct slot takes 1 byte for its count, and a hashed one takes 8 more for its key.
const hashed_slot_bytes = 9

// A hashed key has up to four slots, which take the room of about this many direct ones.
const direct_advantage = 32

// Hashing is slower, so a direct table is compacted only if it's over this many times as large as
// the hashed one would be.
const compaction_ratio = 2

pub inline fn pack(first: Code, second: Code, second_limit: u32) -> u64 {
  u64(first) * second_limit + second
}

// Two combinations are never counted as one.
pub proof fn keys_differ(a: (Code, Code), b: (Code, Code), second_limit: u32) {
  require a != b, a.1 < second_limit, b.1 < second_limit
  claim pack(a.0, a.1, second_limit) != pack(b.0, b.1, second_limit)
}

// A triple's key is its third code packed with its pair's row, which may be the pair's own key.
pub proof fn triple_keys_differ(a: [Code; 3], b: [Code; 3], limits: [u32; 3]) {
  require a != b, every k in 0..3 { a[k] < limits[k] and b[k] < limits[k] }
  require limits[0] * limits[1] <= u32.max_value()
  claim pack(Code(pack(a[0], a[1], limits[1])), a[2], limits[2])
    != pack(Code(pack(b[0], b[1], limits[1])), b[2], limits[2])
}

// Says which slot each key has. If `keys` is empty, a key is its own slot. Otherwise keys are
// hashed, and a free slot has 0, which is the key of two blanks.
pub type Slots { pub readonly second_limit: u32 = 1, keys: List<u64> = [] }

pub fn Slots.direct(second_limit: u32) -> Slots { Slots { second_limit } }

// A pair's slot holds its key, unless the pair has a blank or was never counted.
pub spec fn Slots.leads_to(self, first: Int, second: Int, slot: Int) -> Bool {
  key = first * @second_limit + second
  if @keys.size == 0 {
    slot == if first == blank or second == blank { 0 } else { key }
  } else {
    0 <= slot < @keys.size and (@keys[slot] == key or @keys[slot] == 0)
  }
}

pub spec fn Slots.is_taken(self, slot: Int) -> Bool {
  if @keys.size == 0 { slot != 0 } else { 0 <= slot < @keys.size and @keys[slot] != 0 }
}

pub proof fn slots_differ(slots: Slots, slot: Int, a: (Code, Code), b: (Code, Code)) {
  require slots.is_taken(slot), a.1 < slots.second_limit, b.1 < slots.second_limit
  require slots.leads_to(a.0, a.1, slot), slots.leads_to(b.0, b.1, slot)
  claim a == b
}

// Finds each pair's slot. A pair that wasn't counted gets a slot whose count is zero, and
// unless keys are hashed, one that has a blank gets slot 0.
pub simd fn Slots.find(self, firsts: [Code], seconds: [Code], edit slots: [u32]) {
  require firsts.size == slots.size, seconds.size == slots.size
  claim every at, slot in slots { @leads_to(firsts[at], seconds[at], slot) }

  limit = @second_limit
  if @keys.is_empty() {
    for at, edit slot in slots {
      slot = if min(firsts[at], seconds[at]) == blank {
        0
      } else {
        firsts[at] * limit + seconds[at]
      }
    }
  } else {
    for at, edit slot in slots {
      slot = u32(probe(@keys, pack(firsts[at], seconds[at], limit)))
    }
  }
}

// Visits the slot of each pair that `pair_at` gives, with that pair's number.
pub inline fn Slots.each(
  self,
  count: Size,
  pair_at: fn(Size) -> (Code, Code),
  visit: fn(Size, Int),
) {
  (limit, keys) = (@second_limit, @keys[..])
  if keys.is_empty() {
    for at in 0..count {
      (first, second) = pair_at(at)
      visit(at, Int(pack(first, second, limit)))
    }
  } else {
    for at in 0..count {
      (first, second) = pair_at(at)
      visit(at, probe(keys, pack(first, second, limit)))
    }
  }
}

// Does what `find` does, but faster, if both codes are bytes and the keys aren't hashed.
pub inline fn Slots.find_bytes(self, firsts: [u8], seconds: [u8], edit slots: [u32]) {
  require @keys.is_empty(), firsts.size == slots.size, seconds.size == slots.size
  claim every at, slot in slots { @leads_to(firsts[at], seconds[at], slot) }

  // Two bytes pack into 16 bits, so a vector holds twice as many.
  largest = u16(u8(@second_limit - 1))
  for at, edit slot in slots {
    key = u16(firsts[at]) * largest + firsts[at] + seconds[at]
    slot = if min(firsts[at], seconds[at]) == 0 { 0 } else { key }
  }
}

pub inline fn Slots.are_direct(self) -> Bool { @keys.is_empty() }

// Returns the pair that has this slot.
pub inline fn Slots.pair_in(self, slot: Size) -> (Code, Code) {
  key = if @keys.is_empty() { u64(slot) } else { @keys[slot] }
  (Code(key / @second_limit), Code(key % @second_limit))
}

pub type KeyTable { pub readonly slots: Slots, pub readonly counters: Counters }

pub fn KeyTable.new() -> KeyTable { KeyTable { slots: Slots {}, counters: Counters.new(0) } }

// Empties the table, and makes room for that many additions of codes below these limits.
pub fn KeyTable.reset(edit self, first_limit: u32, second_limit: u32, additions: Size) {
  key_limit = Int(first_limit) * second_limit
  @slots.second_limit = second_limit
  @slots.keys.clear()

  // Survey questions have few answers, so there's often room to give every key a slot of its own.
  if key_limit > min(direct_advantage * (additions + 1), u32.max_value()) {
    @slots.keys.grow_to(hashed_slots(additions), 0)
  }

  @counters.reset(if @slots.keys.is_empty() { key_limit } else { @slots.keys.size })
}

// Counts the pairs that `pair_at` gives for the numbers below `count`. Those that have a blank are
// skipped.
pub inline fn KeyTable.add(edit self, count: Size, pair_at: fn(Size) -> (Code, Code)) {
  limit = @slots.second_limit
  if @slots.keys.is_empty() {
    @counters.add(count, at => {
      (first, second) = pair_at(at)
      (Int(pack(first, second, limit)), u8(min(first, second) != blank))
    })
  } else {
    edit keys = @slots.keys[..]
    @counters.add(count, at => {
      (first, second) = pair_at(at)
      if min(first, second) == blank {
        (0, 0)
      } else {
        (claim_slot(edit keys, pack(first, second, limit)), 1)
      }
    })
  }
}

// Takes back up to a block of pairs. A slot is added to `fallen` as it drops below the floor.
pub simd fn KeyTable.remove(
  edit self,
  firsts: [Code],
  seconds: [Code],
  floor: Int,
  edit fallen: List<Int>,
) {
  require firsts.size <= block_size, seconds.size == firsts.size

  var slots = [u32(0); block_size], amounts = [u8(0); block_size]
  size = firsts.size
  find_amounts(firsts, seconds, edit amounts[..size])
  @slots.find(firsts, seconds, edit slots[..size])
  @counters.remove(slots[..size], amounts[..size], floor, edit fallen)
}

// Returns a copy to keep and remove pairs from. If nearly all the slots are free, it's a smaller
// table, with no room for more pairs.
pub fn KeyTable.compacted(self) -> KeyTable {
  used = @counters.between(1, Int.max_value())
  pair_count = used.sum(lanes => lanes.count_ones())
  slot_count = hashed_slots(pair_count)
  tolerance = if @slots.are_direct() { compaction_ratio * hashed_slot_bytes } else { 1 }
  if used.size * counters.lane_count <= tolerance * slot_count { return self }

  var smaller = KeyTable {
    slots: Slots { second_limit: @slots.second_limit, keys: List.filled(slot_count, 0) },
    counters: Counters.new(slot_count),
  }

  counters.each_slot(used, slot => {
    (first, second) = @slots.pair_in(slot)
    new_slot = claim_slot(edit smaller.slots.keys, pack(first, second, @slots.second_limit))
    smaller.counters.set(new_slot, @counters.count(slot))
  })

  smaller
}

inline fn claim_slot(edit keys: [u64], key: u64) -> Int {
  // No key ever takes another's slot.
  claim 0 <= result < keys.size and keys[result] == key
  claim every slot, earlier in old keys { earlier == 0 or keys[slot] == earlier }

  slot = probe(keys, key)
  keys[slot] = key
  slot
}

inline fn find_amounts(firsts: [Code], seconds: [Code], edit amounts: [u8]) {
  for at, edit amount in amounts { amount = u8(min(firsts[at], seconds[at]) != blank) }
}

// A power of two that leaves over half of the slots free, so that a search soon reaches one.
fn hashed_slots(key_count: Size) -> Size { 2 << u64(key_count).bit_width() }

// Returns the slot that holds the key, or else the free one where it belongs.
inline fn probe(keys: [u64], key: u64) -> Int {
  claim 0 <= result < keys.size and (keys[result] == key or keys[result] == 0)

  mask = keys.size - 1
  var slot = Int(hash(key) & u64(mask))
  while keys[slot] != key and keys[slot] != 0 { slot = (slot + 1) & mask }
  slot
}
