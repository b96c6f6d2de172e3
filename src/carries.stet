// How often each of a few counters has passed 255. It's a hash table with one word for each, which
// takes a fraction of a Map's time.
import ./hashing { hash }

// A word has a counter's slot plus one, above this many bits of carries. No count needs more, since
// it's a u32. A free word is 0.
const carry_bits = 24
const carry_mask: u64 = (1 << carry_bits) - 1

pub type Carries { words: List<u64> = [0], used: Size = 0 }

pub fn Carries.new() -> Carries { Carries {} }
pub inline fn Carries.of(self, slot: Int) -> Int { Int(@words[@place(slot)] & carry_mask) }

pub fn Carries.add(edit self, slot: Int, amount: u32) {
  var place = @place(slot)
  if @words[place] == 0 {
    @used += 1
    if 3 * @used > @words.size { @grow() }
    place = @place(slot)
    @words[place] = u64(slot + 1) << carry_bits
  }

  @words[place] += amount
}

pub fn Carries.borrow(edit self, slot: Int) {
  edit word = @words[@place(slot)]
  if word & carry_mask == 0 { panic("a count went below zero") }
  word -= 1
}

// Visits each slot that has ever carried, with its carries.
pub inline fn Carries.each(self, visit: fn(Int, Int)) {
  for word in @words {
    if word != 0 { visit(Int(word >> carry_bits) - 1, Int(word & carry_mask)) }
  }
}

// Returns where the slot's word is, or else the free one where it belongs.
inline fn Carries.place(self, slot: Int) -> Int {
  (key, mask) = (u64(slot + 1), @words.size - 1)
  var place = Int(hash(key) & u64(mask))
  while @words[place] >> carry_bits != key and @words[place] != 0 { place = (place + 1) & mask }
  place
}

fn Carries.grow(edit self) {
  for word in replace(edit @words, List.filled(max(2 * @words.size, 16), 0)) {
    if word != 0 { @words[@place(Int(word >> carry_bits) - 1)] = word }
  }
}

test "it adds up as a Map does" (slots: List<u32>) {
  var carried = Carries.new(), plain = Map<Int, Int>(), found = Map<Int, Int>()
  for slot in slots + slots.first_items(3) {
    carried.add(64 * Int(slot), 2)
    carried.borrow(64 * Int(slot))
    plain.increment(64 * Int(slot))
  }

  carried.each((slot, count) => found.put(slot, count))
  expect found == plain and plain.all((slot, count) => carried.of(slot) == count)
  expect carried.of(1) == 0
}
