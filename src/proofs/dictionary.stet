// Why packing and hashing never confuse two answers, or miss one.
part of dictionary

// The packed form has the answer's bytes, then zeros, and then its size.
spec fn packs(packed: Packed, text: [u8]) -> Bool {
  text.size <= max_packed
    and byte_of(packed.high, 7) == text.size
    and (every k in 0..8 { byte_of(packed.low, k) == (text.get(k) else 0) })
    and every k in 0..7 { byte_of(packed.high, k) == (text.get(8 + k) else 0) }
}

proof fn one_packing_for_each(text: [u8], a: Packed, b: Packed) {
  claim if packs(a, text) and packs(b, text) { a == b }
}

spec fn are_distinct(answers: [Packed]) -> Bool {
  every later in 0..answers.size {
    every earlier in 0..later {
      answers[later] == not_packed or answers[earlier] != answers[later]
    }
  }
}

// The slots have each packed answer's code below `end`, and a search for one meets no free slot.
spec fn is_table(slots: [Code], answers: [Packed], end: Int) -> Bool {
  is_power_of_two(slots.size)
    and 0 < end <= answers.size
    and (every code in slots { code < end and answers[code] != not_packed })
    and (every code in 1..end {
      answers[code] == not_packed or any found in slots { found == code }
    })
    and every slot, code in slots {
      code == blank or is_reached(slots, home(answers[code], slots.size), slot)
    }
}

spec fn home(packed: Packed, size: Int) -> Int {
  opaque

  require 0 < size <= 1 << 56
  claim 0 <= result < size

  first_slot(packed, size - 1)
}

spec fn is_reached(slots: [Code], start: Int, end: Int) -> Bool {
  every slot, code in slots { code != blank or not is_between(start, slot, end) }
}

// A search from `start` passes this slot before it gets to `end`.
spec fn is_between(start: Int, slot: Int, end: Int) -> Bool {
  if start <= end { start <= slot < end } else { start <= slot or slot < end }
}

spec fn is_power_of_two(size: Int) -> Bool { 0 < size <= 1 << 56 and size & (size - 1) == 0 }

proof fn next_slot_wraps(slot: Size, size: Size) {
  require is_power_of_two(size), slot < size
  claim (slot + 1) & (size - 1) == if slot + 1 == size { 0 } else { slot + 1 }
}
